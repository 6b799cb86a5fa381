# Reviews

## 2027-01-08, at 27cae25
I ran the built program against its simulated car, and against a car of my own that was written from
PROTOCOL.md. These all went right:
- 1,500 plans with a focus, on random lists, mostly at the edges of the budget. In the 424 that could
  be compared, the others shared exactly as if the reading weren't listed. A focus lasted through a
  dropout and a reboot, and odd names were refused.
- Lists with a byte-order mark, CR LF, ragged rows, repeated columns and 64-bit limits. Values at a
  limit, just beyond one, negative and at full scale. Empty and garbled datagrams.
- Kills and restarts with the history cut in a row, cut in its header, or ending in zeros. A linked
  folder, two tuners, a 20-second suspension, and an output that nobody reads.
- Reports on 1.5 million rows from 200 boots while a tuner added to them, each in under a second.

### Bugs, worst first
The list is demo/readings.csv and the car's route is `3000:999s`, unless another is given.

**1. The headings `Low,High` turn every alarm off, with no warning.**
- Input: change the list's `low,high` to `Low,High`, and `run` for 50 seconds.
- Right: use the limits, or exit with 2, as it does for `low,High`. The crew has written limits, and
  will take a screen with no ALARM to mean that none is broken.
- Got: it ran as usual, and showed cell_temp_max at 40.7 C, over its 40.5. None of the 49 screens had
  an ALARM or a warning. With `low,high`, 15 had an ALARM. The list is also accepted without its
  limits if there's a space before or after both headings. Only `report` says that it has none.

**2. Replacing samples.csv during a run loses history, and the screen shows no gap.**
- Input: 20 seconds into a run, copy samples.csv. At 48 seconds, rename the copy over it, as an
  editor does when it saves a file that was opened earlier. Stop at 65 seconds.
- Right: fetch those 28 seconds again, since the car still has them and the link has room, or at
  least warn. NOTES.md says that no gap is hidden, and README.md that every sample goes to the file.
- Got: no warning, and `-` under GAPS, MISSING and LOST. The file had 186 of pack_voltage's 326
  samples, and a 9-second excursion was reported as 4.5 seconds. Removing the file is as silent.

**3. Changing one reading's `fresh_ms` makes the earlier boots' report and LOST wrong.**
- Input: run for 50 seconds. Change cell_temp_max's `fresh_ms` from 500 to 2000 at both ends,
  restart both, and run for 25 seconds with the same folder.
- Right: what happened earlier hasn't changed. The first excursion lasted 9.000s, and pack_voltage
  has 375 of about 381 samples, with about 1.2s LOST. Refusing the folder or warning would do too.
- Got, with no warning: `09:07:55.576Z to 09:08:04.076Z cell_temp_max above 40.5 for 36.000s` (dates
  left out), which is 36 seconds within 8.5. pack_voltage, which wasn't changed, had `checked 375 of
  1116 samples` and a LOST of `3m`.

**4. With a short list, 20% noise starves a wide link.**
- Input: `--noise 20` for six minutes, with no limit columns and just these two readings, which cost
  84 B/s: `pack_voltage,V,2,1,2,10,1000,0.5` and `cell_voltages,V,2,36,3,3,1000,`.
- Right: by NOTES.md, full rates for nine tenths of the time after the first minute.
- Got: 7 of 12 runs fell short, the worst at 75%. In 10, live values were at some point cut to 8 B/s
  of the link's 3,000, and cell_voltages to 0.058 Hz. The demo list kept its full rates throughout.
- A focus also breaks that rule, though rarely. In simulated drives of the demo list at 40% noise,
  22 of 1,000 took over a minute to reach the full rates with a focus on cell_voltages, and none
  without it. NOTES.md allows about 5.

**5. After a car with the wrong list is heard, neither its reboot nor a dropout is shown.**
- Input: run for 20 seconds. Restart the car with one more reading in its list, switch it off 10
  seconds later, and wait for 30.
- Right: by NOTES.md, three seconds of silence is a dropout, in which only the safety minimums are
  asked for. And by README.md, MISSING is history that can still be fetched.
- Got: still `WRONG LIST`, with the full rates and a budget of 1,870 B/s. The boot that had ended
  was shown with 39s MISSING and nothing LOST.

### For the owner to decide
Most of these are named in README.md, NOTES.md or a ticket. I tried each, and each could hurt.
- **A drive that ends in a dropout is reported as fully checked.** With `3000:30s,0:99s`, stopped at
  55 seconds, the screen had 24s MISSING. The report said `cell_temp_max: checked 60 of 60 samples`,
  though the car broke that limit again in the dropout.
- **So is one with a repeated boot number.** My car rebooted under its old number, and then sent 70.0
  against a limit of 60.0. A tuner that heard both boots warned of the number, but its report said
  `No excursions found` and `checked 41 of 41`. One that was restarted between them gave no warning.
  It showed the ALARM but didn't save those samples: `No excursions found`, `checked 51 of 51`.
- **Rows that can't be read take their excursions with them.** After cell_temp_max's `decimals` went
  from 1 to 0 and its limit to 40, both saved excursions to 40.7 left the screen and the report. The
  only sign was `checked 50 of 153`. A file that's saved again with its cells in quotes gives `No
  excursions found`, `checked 0 of 0` and exit code 0.
- **On a narrow link, a focus turns off readings that have limits.** With `80:999s` and a focus on
  cell_voltages, motor_temp and tire_pressures were off, so they could raise no alarm. The focused
  reading got 0.2 Hz of its 2, and the Focus line didn't say that it was held back.
- **A focus can make the battery readings much older.** On a simulated 200 B/s radio with no queue,
  pack_voltage's greatest age in five minutes was 1.9 s, and 6.9 s with a focus on speed.
- **The focused reading can be off the screen.** With 19 readings on an 80 by 24 terminal, and a
  focus on the last, its row was among the `(4 more lines)`.
- **A restart forgets a boot that was heard but gave no sample.** LOST went from `11m` to `-`.

Also, commit e66d32e cut the start off a rule in NOTES.md. The line ` reading per freshness target`
used to begin `- History is one sample of each`.
