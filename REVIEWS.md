# Reviews

## 2027-01-08, at 27cae25
I ran the built program against its simulated car, and against a car of my own that was written from
PROTOCOL.md. These all went right:
- 1,500 plans with a focus, on random lists, mostly at the edges of the budget. In the 424 that could
  be compared, the others shared exactly as if the reading weren't listed. A focus lasted through a
  dropout and a reboot, and odd names were refused.
- Lists with a byte-order mark, CR LF, ragged rows, repeated columns and 64-bit limits. Values at a
  limit, just beyond one, negative and at full scale. Empty and garbled datagrams.
- Kills and restarts with the history cut in a row, cut in its header, or ending in zeros. A linked
  folder, two tuners, a 20-second suspension, and an output that nobody reads.
- Reports on 1.5 million rows from 200 boots while a tuner added to them, each in under a second.

### Bugs, worst first
The list is demo/readings.csv and the car's route is `3000:999s`, unless another is given.

**1. The headings `Low,High` turn every alarm off, with no warning.**
- Input: change the list's `low,high` to `Low,High`, and `run` for 50 seconds.
- Right: use the limits, or exit with 2, as it does for `low,High`. The crew has written limits, and
  will take a screen with no ALARM to mean that none is broken.
- Got: it ran as usual, and showed cell_temp_max at 40.7 C, over its 40.5. None of the 49 screens had
  an ALARM or a warning. With `low,high`, 15 had an ALARM. The list is also accepted without its
  limits if there's a space before or after both headings. Only `report` says that it has none.

**2. Replacing samples.csv during a run loses history, and the screen shows no gap.**
- Input: 20 seconds into a run, copy samples.csv. At 48 seconds, rename the copy over it, as an
  editor does when it saves a file that was opened earlier. Stop at 65 seconds.
- Right: fetch those 28 seconds again, since the car still has them and the link has room, or at
  least warn. NOTES.md says that no gap is hidden, and README.md that every sample goes to the file.
- Got: no warning, and `-` under GAPS, MISSING and LOST. The file had 186 of pack_voltage's 326
  samples, and a 9-second excursion was reported as 4.5 seconds. Removing the file is as silent.

**3. Changing one reading's `fresh_ms` makes the earlier boots' report and LOST wrong.**
- Input: run for 50 seconds. Change cell_temp_max's `fresh_ms` from 500 to 2000 at both ends,
  restart both, and run for 25 seconds with the same folder.
- Right: what happened earlier hasn't changed. The first excursion lasted 9.000s, and pack_voltage
  has 375 of about 381 samples, with about 1.2s LOST. Refusing the folder or warning would do too.
- Got, with no warning: `09:07:55.576Z to 09:08:04.076Z cell_temp_max above 40.5 for 36.000s` (dates
  left out), which is 36 seconds within 8.5. pack_voltage, which wasn't changed, had `checked 375 of
  1116 samples` and a LOST of `3m`.

**4. With a short list, 20% noise starves a wide link.**
- Input: `--noise 20` for six minutes, with no limit columns and just these two readings, which cost
  84 B/s: `pack_voltage,V,2,1,2,10,1000,0.5` and `cell_voltages,V,2,36,3,3,1000,`.
- Right: by NOTES.md, full rates for nine tenths of the time after the first minute.
- Got: 7 of 12 runs fell short, the worst at 75%. In 10, live values were at some point cut to 8 B/s
  of the link's 3,000, and cell_voltages to 0.058 Hz. The demo list kept its full rates throughout.
- A focus also breaks that rule, though rarely. In simulated drives of the demo list at 40% noise,
  22 of 1,000 took over a minute to reach the full rates with a focus on cell_voltages, and none
  without it. NOTES.md allows about 5.

**5. After a car with the wrong list is heard, neither its reboot nor a dropout is shown.**
- Input: run for 20 seconds. Restart the car with one more reading in its list, switch it off 10
  seconds later, and wait for 30.
- Right: by NOTES.md, three seconds of silence is a dropout, in which only the safety minimums are
  asked for. And by README.md, MISSING is history that can still be fetched.
- Got: still `WRONG LIST`, with the full rates and a budget of 1,870 B/s. The boot that had ended
  was shown with 39s MISSING and nothing LOST.

### For the owner to decide
Most of these are named in README.md, NOTES.md or a ticket. I tried each, and each could hurt.
- **A drive that ends in a dropout is reported as fully checked.** With `3000:30s,0:99s`, stopped at
  55 seconds, the screen had 24s MISSING. The report said `cell_temp_max: checked 60 of 60 samples`,
  though the car broke that limit again in the dropout.
- **So is one with a repeated boot number.** My car rebooted under its old number, and then sent 70.0
  against a limit of 60.0. A tuner that heard both boots warned of the number, but its report said
  `No excursions found` and `checked 41 of 41`. One that was restarted between them gave no warning.
  It showed the ALARM but didn't save those samples: `No excursions found`, `checked 51 of 51`.
- **Rows that can't be read take their excursions with them.** After cell_temp_max's `decimals` went
  from 1 to 0 and its limit to 40, both saved excursions to 40.7 left the screen and the report. The
  only sign was `checked 50 of 153`. A file that's saved again with its cells in quotes gives `No
  excursions found`, `checked 0 of 0` and exit code 0.
- **On a narrow link, a focus turns off readings that have limits.** With `80:999s` and a focus on
  cell_voltages, motor_temp and tire_pressures were off, so they could raise no alarm. The focused
  reading got 0.2 Hz of its 2, and the Focus line didn't say that it was held back.
- **A focus can make the battery readings much older.** On a simulated 200 B/s radio with no queue,
  pack_voltage's greatest age in five minutes was 1.9 s, and 6.9 s with a focus on speed.
- **The focused reading can be off the screen.** With 19 readings on an 80 by 24 terminal, and a
  focus on the last, its row was among the `(4 more lines)`.
- **A restart forgets a boot that was heard but gave no sample.** LOST went from `11m` to `-`.

Also, commit e66d32e cut the start off a rule in NOTES.md. The line ` reading per freshness target`
used to begin `- History is one sample of each`.

## 2027-01-08, at b90da93
I looked where the last review didn't: the link from the van to the car, the van's own clock and
network, and other shapes of route and list. I ran the built program against its simulated car, some
of the time through a relay that drops or delays datagrams. Changes of the date ran the real `main`
under the tests' simulated clock. These all went right:
- Recovery after sharp fades, two-second dropouts and two minutes at 15 B/s. Answers that take 11
  seconds. Lists of 131 readings, and of slow 200-byte samples.
- Restarts on a history that was sorted, doubled, emptied, changed to CR LF, without its last
  newline, or a link within its folder. A link out of the folder is refused. The years 1 and 9999.
- A file that can't grow for 20 seconds, `nohup`, and a terminal that's resized to 1 by 1 or closed.
  Odd addresses, routes, paths and minimums.

### Bugs, worst first
The list is demo/readings.csv and the car's route is `3000:999s`, unless another is given.

**1. On a radio with 255-byte packets, the tuner's own requests stop the readings for good.**
- Input: the list `pack_voltage,V,2,1,2,10,1000,0.5,100,151.2` and 40 readings like
  `r0,V,2,1,2,5,100,,,`, on the route `10000:40s,0:30s,10000:999s`. The relay drops only datagrams
  of over 255 bytes, which is the radio packet that the car's frames are sized for.
- Right: by rule 7 in NOTES.md, the readings come back after the dropout. PROTOCOL.md sets no size
  for a request, but nor does it or README.md say that the radio has to carry larger packets.
- Got: the car heard no request from soon after the dropout on. Nearly four minutes after it, the
  other readings were `4m!` old, and pack_voltage came only at its minimum. The screen had `LINK UP`
  and a budget of 4,218 B/s, and warned that the car wasn't answering. With 50 such readings, or 130
  at 1 Hz, it needs no dropout. Without the relay, each of those ended fresh and with no gap.
- The demo list's requests reached 388 bytes after a two-minute dropout, but it did recover.

**2. After a dropout of over 10 seconds, battery readings that reach the van can go unheard.**
- Input: from 20 seconds on, the relay drops every request. It drops the car's frames only from 20
  to 32 seconds. Like the simulated car, it sends to wherever the last request that got through came
  from. Stop at 100 seconds.
- Right: show the battery readings from 32 seconds on, by rule 7. PROTOCOL.md has the car go on
  sending them when it can't hear the van. If the frames come back at 28 seconds, they are shown,
  and cell_temp_max's next two excursions each get an ALARM.
- Got, in both of two runs: `NO CONTACT` to the end, every value `80s!` old, and neither ALARM.

**3. Correcting the laptop's date during a drive makes LOST and the report's totals wrong.**
- Input: the route `3000:60s,0:30s,reboot,3000:999s`. Move the date by an hour at 20 seconds. At 120
  seconds, stop the tuner, run `report`, and start it again.
- Right: as when the date is left alone, pack_voltage has 31s LOST before and after the restart, and
  `checked 450 of 601 samples`. By rule 5, a restart hides no gap.
- Got, with the date set back: after the restart **LOST was `-`**, and the report said `checked 450
  of 17851 samples`.
- Got, with it set forward: LOST was `61m` in a two-minute drive, and `31s` after the restart. The
  tuner had heard the car for 40 seconds between the change and the dropout.
- A car's clock that's 0.1% slow, as PROTOCOL.md allows, also adds to LOST. After a simulated
  eight-hour boot with a 1 Hz reading and no gap, 29 samples were lost, against 1 with a true clock.

**4. A laptop that wakes with no network shows `LINK UP` and no gaps.**
- Input: at 25 seconds, switch the car off and suspend the tuner with SIGSTOP. Resume it 12 seconds
  later, unable to open a socket (I used `prlimit --nofile=3:`), and wait for 30.
- Right: `NO CONTACT`, and about 41s MISSING. By NOTES.md, three seconds of silence is a dropout,
  and no gap is hidden.
- Got: `LINK UP: 454 B/s through, 0% lost, 0 ms queued`, and `-` under GAPS, MISSING and LOST. The
  ages were right, and it did warn of the radio and of unanswered requests. A simulated ten-minute
  sleep, with the socket refused, also kept `LINK UP` and no gaps. Without the sleep it was right.

### For the owner to decide
I tried each, and each could hurt. README.md or NOTES.md has the rule behind all but the last.
- **Frequent short dropouts starve a wide link.** After 40 good seconds, `0:4s,3000:5s` over and
  over took the budget down to about 30 B/s in four minutes, on a link that averages 1,667.
  cell_voltages was at 0.022 Hz, with 4m MISSING. With 10 good seconds between them, it kept up.
- **A lasting rise in delay is taken for a queue.** At 10% noise, with 280 ms added to the frames'
  trip and the link as wide as before, the budget fell from 900 B/s to 20. speed got 29 seconds old.
- **The report can leave out an excursion that the crew saw.** With `--log 0s` and live frames held
  back by 3 seconds, the screen had `count 2`. The report had one excursion, and `checked 60 of 61`.
- **A reading that's made a safety one in the van alone isn't kept going.** With requests dropped,
  cell_voltages had its `*`, and was 51 seconds old while the other four were under 2.
- **Large safety readings miss their minimums, even on a wide link.** Eight of 200 bytes, each with
  a minimum of 0.5 Hz, cost 820 B/s of the 3,000. They got up to 6.5 seconds old.
- **A second tuner, with its own folder, spoils the first one's link.** Both said `LINK UP`. On the
  first, motor_temp and tire_pressures, which have limits, stopped for over two minutes at a budget
  that covered them. The second stayed at the safety minimums. A real car may split them otherwise.
- **A unit of `"`, for inches, can swallow battery readings.** Put `travel_front,",2,1,2,3,500,,,`
  before pack_current, and another such row before speed. That's valid CSV, so the three battery
  rows between them became part of a unit, with no error. A car with the right list would give
  `WRONG LIST`, but `plan` and the simulated car just go on without them.
