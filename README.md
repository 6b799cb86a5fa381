# Solar Car Telemetry Tuner
Keeps a fading radio link to a solar car useful. It measures what gets through, tells the car how
often to send each reading, reconnects after dropouts and reboots, and fetches missed history with
the capacity that's left over.

## Try it
Build it with `stet release -o out/tuner`. In one terminal, start a simulated car, whose radio
carries 3,000 B/s, fades to 400, drops out and comes back, and which then reboots:

    out/tuner car --readings demo/readings.csv --listen 127.0.0.1:7411 --route 3000:20s,400:15s,0:8s,3000:30s,reboot

In another, start the tuner, and stop it with Ctrl-C:

    out/tuner run --readings demo/readings.csv --car 127.0.0.1:7411 --history history

During the dropout, its screen begins like this:

    NO CONTACT for 7.4s, reconnecting
    Budget 21 B/s: 21 for live values, 0 for history
    EARLIER: cell_temp_max above 40.5, worst 40.7, count 1, last 10:00:11
      READING           VALUE            AGE     RATE  GAPS  MISSING  LOST
    * pack_voltage      130.37 V        7.5s!    1 Hz    23      13s     -
    * pack_current      11.76 A         7.4s!    1 Hz    42      15s     -

`*` marks a battery safety reading, and `!` a value that's older than its target. MISSING is history
that can still be fetched, in GAPS pieces, and LOST is history that the car no longer has. Every
sample goes to history/samples.csv, and a tuner that's restarted carries on from that file.

If that file is replaced, removed or cut short during a run, the screen shows what it lacks within
five seconds, and the tuner fetches again what the car still has. An edit that keeps both the file's
size and its time of change isn't noticed until a restart.

LOST covers every boot in the file. It takes each to have lasted until the next began, so a night
with the car off counts as lost. **Use a new history folder for each day.**

A car has to pick a new boot number each time that it boots. If it doesn't, the top line warns of
that, and its samples aren't used until it does. Only a tuner that heard the earlier boot can tell.
One that's restarted takes the two boots for one, with no warning, and saves no sample whose number
the file already has.

To see the rates that a budget of 300 B/s would give:

    out/tuner plan 300 --readings demo/readings.csv

A real car has to speak [PROTOCOL.md](PROTOCOL.md), through a radio that carries UDP.

**A radio that drops packets of over 255 bytes** works with up to 113 readings, where each with a
`fresh_ms` under 62 counts as one and a half. The tuner notices such a radio by itself, and asks for
less history at a time: about 120 samples a second with 41 readings, and only a few near that limit.
With a longer list, the rates alone may not fit in a request. The screen then warns that the car
isn't answering, and only the battery readings keep coming.

## Queues
`queued` on the top line is how much longer the car's frames are taking than they used to. While
that's over 200 ms, the budget is cut or held, and never raised.

The tuner can't always tell a queue from a trip that has become longer for good, so it goes by one
rule. **A delay is taken for a longer trip once it has lasted 30 seconds, but if it's over a second,
only once it has been steady that long,** with all the frames' trips within 200 ms of each other.

So the last second of a queue can be overlooked, and so can one that's perfectly steady. And if the
trip gets over a second longer and also varies by over 200 ms, the tuner keeps to the safety
minimums until it's restarted or the car reboots. A restart forgets a queue, and so does a laptop's
sleep or a date that's set forward.

## Focusing on one reading
To follow one reading closely, give `run` or `plan` the option `--focus NAME`, with its exact name:

    out/tuner plan 300 --readings demo/readings.csv --focus cell_voltages

It's asked for at its full rate, here 2 Hz and not 0.6, and the others share what's left as if it
weren't in the list. The live screen says `Focus: cell_voltages` below its Budget line. The focus
lasts through dropouts and reboots, and isn't saved for the next run.

**The budget and the battery safety minimums still come first.** If the other readings' minimums
leave too little for the full rate, the focused reading gets all that they leave. The other battery
readings then stay at their minimums, and the rest are off. If the minimums don't all fit, the focus
changes nothing.

## Limits
A sample breaks a limit if any of its numbers is beyond it. Those that break the same limit in one
boot are one excursion while each is next in number, or at most 10 seconds after the one before.

Each limit that's been broken gets a line above the table, with the worst number of all its
excursions, how many there are, and the UTC time of the latest sample that broke it:

    ALARM: cell_voltages below 2.800, worst 2.710 #17, count 2, last 10:04:31

It begins `ALARM` while the displayed value breaks the limit, however old that is, and otherwise
`EARLIER`. So what happened during a dropout appears once it has been recovered. `#17` is the
number's position in its sample. Six lines are shown at most, alarms and safety readings first.
They cover every boot in the history file, by the limits that are in the list now. On a terminal,
the bell rings when a new excursion arrives.

To list every excursion in a history, even while a tuner is using it:

    out/tuner report --readings demo/readings.csv --history history

It prints lines like these, and exits with 2 if the list has no limit or the file can't be read:

    2027-01-08T10:00:01.625Z to 2027-01-08T10:00:09.125Z cell_temp_max above 60.0 for 1.500s, worst 61.2
    cell_temp_max: checked 120 of 150 samples

The length counts only the samples that broke the limit. The total is all that the car took in the
file's boots, so an excursion may be hiding in the 30 samples that weren't checked. **The total
stops at the last saved sample,** so it leaves out a dropout at the end of a drive.

## The list of readings
It's a CSV file of up to 256 readings, like demo/readings.csv, and needs all of these columns,
except that `low` and `high` may be left out together. Headings have to match exactly. A list with
`low` and `high` may have other columns too, such as notes. One without them is refused if it has
any other heading, since `Low` or `max` would otherwise turn the alarms off.

| Column | Meaning |
|-|-|
| name | Letters, digits and underscores |
| unit | Shown after the value. It may be empty |
| bytes, count | A sample is `count` signed numbers (1 if empty) of 1 to 4 bytes, and 200 bytes at most |
| decimals | Each number's decimal places, up to 9 (0 if empty) |
| importance | From 1 to 100 |
| fresh_ms | The freshness target, from 10 to 1,000,000. The car takes and logs a sample this often |
| safety_min_hz | The minimum rate of a battery safety reading, and empty for any other |
| low, high | The limits, each empty or a number with no more places than `decimals` |

When not everything fits, each rate is in proportion to √(importance ÷ (size × target)), and stays
between the reading's minimum and one sample per target. The crew can change `unit`, `importance`,
`safety_min_hz` and the limits in the van alone. The other columns have to match the car's. The car
still goes by its own `safety_min_hz`, though. So a reading that's made a safety one in the van
alone isn't sent first, and stops 10 seconds after the last request that the car heard.

## What's proved
The proofs cover what the tuner decides: what to ask for, which values and counts to show, and which
samples to hand over to be saved. The rules below share three gaps.
- **Reading and writing are only tested.** That includes the list with its minimums and limits, the
  radio's bytes and the numbers in them, the history file and all that a restart or a report takes
  from it, and the text of the screen and the report.
- **A sample that's handed over isn't proved to be in the file.** Noticing that samples.csv has
  been changed, and finding what it then holds, are only tested.
- **A boot is known only by its number,** and the car is whoever sends valid frames. Noticing that
  two boots share a number is only tested.

**Requests**
- The rates and the history allowance in a request never add up to more than the budget of that
  moment. The budget is the tuner's own estimate, and that it suits the link is only tested.
- The van sends nothing but the request that the tuner has just made.
- If any safety reading is asked for at less than its minimum, then no other reading is asked for,
  no safety reading gets more than its minimum, and history gets nothing.
- A request has every minimum whenever the budget covers them, and every full rate whenever it
  covers those. That the rest of a smaller budget is used, and how it's shared, are only tested.
- If the budget covers the minimums, a focused reading is asked for at its full rate, or else at the
  highest that the others' minimums leave room for. At any budget, a focus never lowers its
  reading's rate, or takes any part of a minimum from a safety reading.
- A tuner keeps the focus that it was started with, whatever it hears. Finding the reading by its
  name is only tested.
- History gets an allowance only when every reading is at its full rate.
- Each sample that a request wants is missing, and is named once. None is wanted without an
  allowance, and all but the last fit in one second of it. The last may run over, and it's the car
  that has to pace it.
- Safety readings are wanted first, then the more important ones, and each reading's newest samples
  first. While the link is up, a missing sample is left out only if the request has used up its
  allowance, has 1,000 samples or is being kept short, the sample is from the car's last second, or
  one of the last two requests wanted it. When requests are kept short, and that they then fill 255
  bytes and no more, are only tested.

**The display**
- A value is only ever replaced by one from a later boot, or by a later sample of the same boot. A
  boot counts as later only if it has answered a request that left after the one before was heard.
- A value that's shown came from the car, with those bytes, for that reading and from that boot.
- Each sample that's heard from the current boot is shown, unless a later one is. That leaves out a
  car with the wrong list or a repeated boot number, and a frame whose uptime is over a second ahead
  of the van's clock, and of any that runs within 0.1% of it.
- Once a boot number is taken for a repeated one, nothing more with it is shown or handed over to be
  saved.
- A value's age never counts from later than when it was taken, as long as the car's clock runs
  within 0.1% of the van's. That it doesn't count from much earlier is only tested.

**Gaps**
- Each sample of the current boot is exactly one of received, missing and lost.
- A sample counts as received only if it's been handed over to be saved, or was found in the history
  file for the same boot. It then stays received, whichever boots come between, and isn't handed
  over again, unless the file is changed. A missing sample that's heard is handed over, with the
  same exceptions as for the display.
- After a change to the file, just the samples that were found in it or waiting to be saved count as
  received, from any boot. The display stays as it was, and so does every excursion.
- A sample of the current boot is lost only if the car has said that its log no longer has it. After
  a change to the file, which of those that it lacks are lost and which are missing is only tested.
- LOST also has all that wasn't received of each other boot that the tuner knows of.
- Each such boot is counted until the next one began, or until its own last saved sample if that's
  later. It's counted for longer only if the tuner saw it end, and then until the latest that it can
  have ended.
- GAPS, MISSING and LOST count those samples exactly, apart from the car's last second. In a
  dropout, the car is taken to be still logging. Two cases are only tested: guessing how far the car
  has got before the first contact, and showing MISSING as LOST during a repeated boot number.

**Limits**
- Each sample that's handed over to be saved is in an excursion of every limit that it breaks, and
  stays in one. So is each sample that's been read from the history file, unless it repeats an
  earlier one, though for a file that's changed during a run that's only tested. The samples' times,
  and that no sample is made up, are only tested.
- In any order of arrival, the excursions are exactly those of the 10-second rule. Each has its true
  first, last and worst sample and its count of samples, among those that have arrived.
- Each limit with an excursion gets a line for the screen, and the report lists every excursion.
  Their order, a line's worst number, count and time, the cut at six lines and the bell are only
  tested.
- A limit has an ALARM exactly when the displayed value breaks it. So older history, which never
  replaces that value, can't raise or clear one.
- The report counts as checked just the samples that were read from the file, each once. The total
  beside that count is only tested. The report changes no file.

**Reconnecting**
- Each request has all the rates. The tuner waits for its answer until that or a later answer comes,
  a new boot is heard, or 60 more requests have left.
- Whatever came before, an answer that it's waiting for puts the link up, on that car's boot, unless
  the car has the wrong list or a repeated boot number.

## What's only tested
The rest: measuring the link, its queue and its noise, setting the budget, the proportions between
rates, the bytes on the air, the car's pacing, noticing a dropout, sending a request every second
and keeping the sockets open, counting the time that the laptop slept, the screen's text, and
reading and writing the history file and the times in it. The tests run the tuner against the
simulated car through fades, noise, one-way dropouts, radios with no queue, a long one or small
packets, repeated boot numbers, changes of car, reordering, drifting clocks, reboots, kills, changes
of the date or the history file, and disks that fail or hang, and over real sockets. A real change
of the van's or the radio's address hasn't been tried, and it has never met a real car or radio.

Some indexes and sums are checked at run time, and one that failed would end the program. That no
frame can make one fail is only tested.
