# Solar Car Telemetry Tuner
This program runs on a laptop in a solar car's chase van. The radio link to the car swells and
shrinks with every hill, so the tuner measures what gets through, and sets a *budget* of bytes per
second to match. It tells the car how often to send each reading within that budget, and the battery
safety readings come first. It reconnects after dropouts and reboots, and uses any spare capacity to
fetch the samples that it missed. The crew sees each reading's value, its age, its alarms and the
gaps in its history.

## Try it
The program includes a simulated car, so you need no radio. Build it from this folder:

    stet release -o out/tuner

In one terminal, start the car. Its radio carries 3,000 B/s for 20 seconds, fades to 400, drops out
and comes back, and then the car reboots:

    out/tuner car --readings demo/readings.csv --listen 127.0.0.1:7411 --route 3000:20s,400:15s,0:8s,3000:30s,reboot

In another terminal, start the tuner:

    out/tuner run --readings demo/readings.csv --car 127.0.0.1:7411 --history history

About 40 seconds into the drive, the link has dropped out, and the screen begins much like this:

    NO CONTACT for 7.2s, reconnecting
    Budget 21 B/s: 21 for live values, 0 for history
    EARLIER: cell_temp_max above 40.5, worst 40.7, count 1, last 13:15:25
      READING           VALUE            AGE     RATE  GAPS  MISSING  LOST
    * pack_voltage      130.38 V        7.3s!    1 Hz    25      12s     -
    * pack_current      11.76 A         7.2s!    1 Hz    46      15s     -

A `*` marks a battery safety reading, and a `!` marks a value that's older than its target. MISSING
is history that can still be fetched, and GAPS says how many pieces it's in. LOST is history that
the car no longer has. When the link comes back, the values turn fresh and the gaps close. The top
line then shows what gets through, what's lost, and how long frames are `queued` in the radio.

Stop both programs with Ctrl-C. Every sample is now in history/samples.csv, and a tuner that's
started again carries on from that file. To list the times when a reading broke its limits, run:

    out/tuner report --readings demo/readings.csv --history history

For a real drive, give `--car` the radio's UDP address, write your own list of readings, and **use a
new history folder each day.** The car has to speak the protocol in [PROTOCOL.md](PROTOCOL.md).

## The list of readings
The list is a CSV file of up to 256 readings, like demo/readings.csv. It needs all of these columns,
except that `low` and `high` may be left out together. Headings have to match exactly. A list with
`low` and `high` may have other columns too, such as notes. One without them is refused if it has
any other heading, since `Low` or `max` would otherwise turn the alarms off.

| Column | Meaning |
|-|-|
| name | Letters, digits and underscores |
| unit | Shown after the value. It may be empty |
| bytes, count | A sample is `count` signed numbers (1 if empty) of 1 to 4 bytes, and 200 bytes at most |
| decimals | Each number's decimal places, up to 9 (0 if empty) |
| importance | From 1 to 100 |
| fresh_ms | The freshness target, from 10 to 1,000,000. The car takes and logs a sample this often |
| safety_min_hz | The minimum rate of a battery safety reading, and empty for any other |
| low, high | The limits, each empty or a number with no more places than `decimals` |

The crew can change `unit`, `importance`, `safety_min_hz` and the limits in the van alone. The other
columns have to match the car's.

## Rates and focus
A reading's *full rate* is one sample per target. When not everything fits, each rate is in
proportion to √(importance ÷ (size × target)), and stays between the reading's minimum and its full
rate. To see the rates that a budget of 300 B/s would give, run:

    out/tuner plan 300 --readings demo/readings.csv

To follow one reading closely, give `run` or `plan` the option `--focus` with its exact name:

    out/tuner plan 300 --readings demo/readings.csv --focus cell_voltages

That reading gets its full rate, here 2 Hz in place of 0.6, and the others share what's left as if
it weren't in the list. The budget and the battery safety minimums still come first. If the other
readings' minimums leave too little, the focused reading gets all that they leave, and the readings
with no minimum are off. If the minimums don't all fit, the focus changes nothing. The live screen
names the focus below its Budget line, and it isn't saved for the next run.

## Alarms and the report
A sample breaks a limit if any of its numbers is beyond it. Samples that break the same limit in one
boot are one *excursion* while each is next in number, or at most 10 seconds after the one before.

Each limit that's been broken gets a line above the table. It has the worst number of all that
limit's excursions, how many there are, and the UTC time of the latest sample that broke it:

    ALARM: cell_voltages below 2.800, worst 2.710 #17, count 2, last 10:04:31

The line begins `ALARM` while the displayed value breaks the limit, however old that value is, and
otherwise `EARLIER`. So what happened during a dropout appears once it has been recovered. `#17` is
the number's position in its sample. Six lines are shown at most, with alarms and safety readings
first. They cover every boot in the history file, by the limits that are in the list now. On a
terminal, the bell rings when a new excursion arrives.

The `report` command lists every excursion in a history, even while a tuner is using it:

    2027-01-08T10:00:01.625Z to 2027-01-08T10:00:09.125Z cell_temp_max above 60.0 for 1.500s, worst 61.2
    cell_temp_max: checked 120 of 150 samples

The length counts only the samples that broke the limit. The total is all that the car took in the
file's boots, so an excursion may be hiding in the 30 samples that weren't checked. The report exits
with 2 if the list has no limit or the file can't be read.

## Known shortcomings
The tuner has never met a real car or radio, or a real change of network address.

**History and the report**
- Changing `fresh_ms` or `decimals` within a history folder, saving the file with its cells in
  quotes, or changing the laptop's date can spoil excursions, totals or LOST, with no warning.
- Each boot is taken to have lasted until the next began, so a night with the car off counts as
  lost. A slow clock in the car adds a little too. A restart forgets a boot that saved no sample.
- The report's total stops at the last saved sample, so a drive that ends in a dropout can look
  fully checked. The report also lacks any sample that was shown but came too late to be saved.
- If the car repeats a boot number, the report doesn't say that samples went unused. A tuner that's
  restarted takes the two boots for one, with no warning, and saves no sample whose number the file
  already has.
- An edit that keeps both the file's size and its time of change isn't noticed until a restart.

**The screen and the list**
- A dropout isn't shown after `WRONG LIST`, and nor is a reboot. A dropout isn't shown either if the
  laptop wakes and can't open a socket. The gaps are wrong meanwhile, though the ages are right.
- On a narrow link, a focus can turn off readings that have limits, and so their alarms. It can also
  leave the battery readings seconds older. Only its RATE shows that a focus is being held back, and
  on a small terminal its row can be off the screen.
- The car goes by its own `safety_min_hz`. So a reading that's made a safety one in the van alone
  isn't sent first, and stops 10 seconds after the last request that the car heard.
- A bare `"` as a unit starts a quoted cell, which can swallow the rows after it with no error.

**The link**
- A second tuner that talks to the same car spoils the first one's link.
- Under noise, a very short list can miss its full rates. At 40% noise so does about one simulated
  drive in 200 with the demo's list, and one in 50 with a focus. Probing a noisy link that's narrow
  or has just faded can leave the battery readings up to a third older.
- Battery readings can go stale on a link of under about 100 B/s, or if their samples are very
  large. With 200 readings due at once, some values get a minute or two old on a narrow link.
- A trip that gets longer is taken for a queue at first, and cuts the budget. If it gets over a
  second longer and also varies by over 200 ms, the tuner keeps to the safety minimums until it's
  restarted or the car reboots. It can also overlook a real queue that's steady or in its last
  second, and it forgets one at a restart, a sleep or a date that's set forward.
- A radio that drops packets of over 255 bytes carries up to 113 readings, where each with a
  `fresh_ms` under 62 counts as one and a half. History then comes at about 120 samples a second
  with 41 readings, and only a few near that limit. With a longer list, the screen may warn that the
  car isn't answering, and only the battery readings keep coming.

## What's proved, and what's only tested
The compiler proves rules about the tuner's decisions, for every input: what it asks for, which
values and counts it shows, and which samples it hands over to be saved. Everything around those
decisions is only tested. That includes reading the list, the bytes on the air, reading and writing
the history file, and the text of the screen and the report. So a sample that's handed over isn't
proved to be in the file. The proofs also know a boot only by its number, and take whoever sends
valid frames for the car.

**The tuner never asks for more than its budget, and the battery comes first.** Nothing else gets a
share until every safety minimum is met. A focus comes next, never slows its own reading, and lasts
whatever the tuner hears. History is asked for only when every reading has its full rate, and only
for samples that are missing, the most urgent first. A budget that covers the minimums or the full
rates gets them. Setting the budget to suit the link, sharing out a smaller one, and keeping
requests short for a small radio are only tested.

**The display never goes back in time.** Each value came from the car, and is only replaced by a
later sample or one from a later boot. A sample that's accepted from the current boot is shown
unless a later one is. A value never looks fresher than it is, as long as the car's clock runs
within 0.1% of the van's. Nothing more is used from a boot number once it's taken for a repeated
one. Noticing such a repeat, counting the time that the laptop slept, and that ages aren't much too
old are only tested.

**No gap is hidden.** Each sample is received, missing or lost, and the tuner counts those exactly,
apart from the car's last second. A sample counts as received only if it was handed over to be saved
or was found in the file, and it isn't handed over twice unless the file is changed. One from the
current boot is lost only if the car has said that it's gone, though while a boot number is
repeated, all that's missing is shown as lost. All that wasn't received of the other boots is lost
too. Noticing that the file has changed, telling missing from lost after that, and guessing how far
the car has got before the first contact are only tested.

**No broken limit is forgotten.** Each sample that's handed over is in an excursion of every limit
that it breaks, and so is each one that's read from the file, unless it's a repeat. The excursions
follow the 10-second rule in any order of arrival. Every broken limit gets a line, which is an ALARM
exactly when the displayed value breaks it. The report lists every excursion, counts each sample
that it read once, and changes no file. Getting each of the file's samples to that check is only
tested. So are the times, the report's totals, the bell, and the lines' figures, order and cut at
six.

**An answer restores contact.** Every request has all the rates, and an answer to one that the tuner
is still waiting for puts the link up, unless the car has the wrong list or a repeated boot number.
Noticing a dropout, sending a request every second and keeping the sockets open are only tested.

The tests run the tuner against the simulated car through fades, noise, dropouts, queues, reboots,
drifting clocks, kills and failing disks, and also over real sockets. Some indexes and sums are
checked at run time, and one that failed would end the program. That no frame can make one fail is
only tested. `stet prove --list-claims` prints the exact claims.

## Working on it
Run `stet test` as you work, and `stet prove --thorough` and `stet test --thorough --scripts` before
you finish. [NOTES.md](NOTES.md) has the rules that a change has to keep.

| Where | What's there |
|-|-|
| src/main.stet | The commands and their options |
| src/tuner.stet | All that the tuner knows and decides, with no input or output. Start here |
| src/van.stet, src/van/ | The tasks that run it: the radio, drawing and saving |
| src/history.stet, src/history/ | Reading and writing samples.csv |
| src/simulator.stet, drive.stet, car.stet | The simulated radio and car |
| src/chases/ | Tests of a Tuner in a closed loop with a simulated drive |
| src/scenes/ | Tests of the whole program on simulated machines |
| src/helpers/ | What those tests share |
| test/ | Scripts that run the built program |
