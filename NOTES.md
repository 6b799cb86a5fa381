# Notes

## What must always hold
These hold apart from the known shortcomings in README.md.
1. The tuner never asks for more bytes per second than the current budget, history included.
2. Battery safety readings get their minimum rates before anything else gets a share. If the budget
   can't cover those, they share all of it in proportion to their minimums, and the screen warns.
3. Recovered history never replaces a newer value on the live display, and so never raises or clears
   an ALARM if it's older than the displayed value.
4. History is fetched only with capacity that the live readings don't need.
5. No gap is hidden. A sample that the tuner hasn't got shows as missing, or as lost once the car
   can't supply it, and never counts as checked. That's so after a restart too, and after the
   history file is replaced, removed or cut.
6. A value never looks fresher than it is, if the car's clock runs within 0.1% of the van's.
7. After a dropout or a reboot, the readings come back with the same focus, without anyone touching
   the tuner. After a reboot that repeats a boot number, that waits for a new number.
8. No sample is saved twice.
9. No saved sample that breaks a limit goes unreported, whatever the order of arrival, and across
   restarts.
10. At the same budget, focusing on a reading never gives it a lower rate than it would have had.
11. Samples from a boot that has never answered a request aren't used, even battery readings, since
    their age, their list and their order among the boots can't be known.
12. Once a boot has answered, its battery readings that reach the van are shown, checked and saved,
    even while the car can't hear the van, and however long the dropout was.

## Other rules
**The budget**
- The budget counts samples' bytes from the car, with their labels. The frames' own fields and the
  van's requests are outside it, and just lower what's measured.
- It starts at the cost of the safety minimums, and is never below 8 B/s. It overshoots the link for
  a few seconds whenever it probes for more. A new budget reaches the car with the next request.
- While frames are queued for over 200 ms, the budget is cut or held. A delay is taken for a longer
  trip once it has lasted 30 seconds. If it's over a second, all the frames' trips also have to have
  been within 200 ms of each other for that long.
- Lasting loss of over 35% with no queue cuts the budget, but never below the safety minimums. On a
  link with 15% to 40% of noise, that limit is the noise plus 30%, and a cut that cures the loss is
  held for 20 seconds. Noise is loss at a rate that the link has been seen to carry.
- On a wide link with steady noise of up to 40%, a list like the demo's usually reaches its full
  rates within a minute, and keeps them nine tenths of the time. A very short list may not.
- What a focused reading leaves for the others isn't rounded to whole bytes per second.

**Contact**
- Three seconds of silence on a link that was up is a dropout, during which only the safety minimums
  are asked for. The budget then resumes at what it was, and is cut as usual if the link has come
  back narrow. After a queue of over a second, it only resumes once that's seen to be gone, or the
  car has rebooted.
- In a dropout, the tuner looks every 10 seconds for a new address of the radio's or its own. It
  goes on listening at each one that it has used.
- After eight requests of over 255 bytes in a row go unanswered, the next is kept to that size. As
  more go unanswered that rises to four requests in five, and it ends with the first long one that's
  answered. On a radio that carries any size, 40% noise can slow history by a few percent that way.
- If the car's list of readings differs, the screen says so and none of its samples are used. Nor is
  a frame whose uptime is over a second further ahead than drift can explain.
- An answer shows a repeated boot number if its uptime is less than one that this run had heard
  under that number before the request left. After a dropout, it also does if its uptime is behind
  the time that has passed by over half of the last one. Samples that came before that answer are
  used, and nothing with that number is used again in this run. Until a new number is heard, the
  screen warns above all else, all gaps show as LOST, and only the safety minimums are asked for.
- The protocol has no authentication, so anyone who can send on the link can pose as either end.

**Gaps**
- History is one sample of each reading per freshness target, from the car's boot. So samples that a
  lowered rate skipped are gaps too, as are those from before the tuner started.
- History is fetched for safety readings first, then by importance, and newest first, at up to 1,000
  samples a second. The last sample that a request wants may overrun that second's allowance, and
  one that's larger than the allowance is asked for until it comes.
- The car's log doesn't survive a reboot, so LOST counts what wasn't received of every boot but the
  current one that's in samples.csv, or that this run has heard. Each lasts until the next began, by
  the file's times, and at least until its own last saved sample. One that this run saw end also
  lasts until the latest moment when the next can have begun.
- In a dropout, the car is taken to be still logging. Until a restarted tuner hears the car, it
  takes the boot in the file's last row to be still going.
- A boot that's heard again carries on from what was saved of it, whichever boots came between. Its
  holes go back from LOST to MISSING, while the car still has them.
- A sample that turns up after it was counted as lost isn't saved, and stays lost. It still counts
  toward the limits' lines until the tuner is restarted.

**The history file**
- samples.csv is in order of arrival, and is written every second. Its times are UTC, by the van's
  clock, and are early by as long as the quickest request has taken to reach the car.
- A row that a crash damaged stays there, and its sample is fetched again. A whole row whose time or
  value can't be read counts as received, so it isn't fetched again, but it's never checked. In the
  report it doesn't lengthen its boot, or make a later row a repeat. A value can be read if it has
  `count` numbers, with no more places than `decimals`, by the present list.
- If a sample has several rows, the report and a restarted tuner check the first that can be read.
  When the file is changed during a run, all of them are checked.
- The tuner looks at the file every second, and reads it again if anyone else has changed it. Within
  five seconds, it counts as received just what the file has and what's waiting to be saved. The
  displayed values, the limits' lines and the boots that it knows all stay, and the file's other
  boots and breaches are added. A removed file is made anew with the next sample.
- If the disk fails, the folder is removed or a save takes over 3 seconds, the screen warns, and
  rows wait in memory. If some are still unsaved 5 seconds after it's told to stop, the tuner exits
  with 1.

**The screen and the commands**
- A recovered sample is shown if it's newer than the value on the display. A restarted tuner
  displays no value until one arrives, so its lines all begin EARLIER until then.
- A value gets its `!` a second after it passes its target. Ages are rounded up, and count time that
  the laptop was asleep, unless that was a second or less. Setting its date forward counts as sleep.
- A limit is written in digits, with no exponent. Zeros at its end count as places, so 60.50 has
  two. Without its point, it has to fit in 64 bits.
- Within a boot, "earliest" and "latest" go by the samples' numbers. Between boots, they go by the
  samples' times.
- The bell rings for a sample that breaks a limit and joins no known excursion, whether it's live or
  recovered, and even if its line isn't among the six. It never rings for what's read from the file.
- A line that's too wide for the terminal is cut after a whole word, and ends with `>`. If the
  output isn't a terminal, a new screen is printed every second.
- A bad option, a bad list or a history folder that another tuner is using exits with 2.
