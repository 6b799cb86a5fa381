# Notes

## Open questions
- **Is it all right that a noisy link now has to be probed?** To use a wide one, the tuner has to
  try more on a narrow one too. With no noise, the battery readings are as fresh as ever. With noise
  they're fresher on most narrow links, but up to a third older on average in two cases: a sharp
  fade that finds the car at its full rates, which costs what it does with no noise, and a narrow
  radio that has no queue.

## What must always hold
1. The tuner never asks for more bytes per second than the current budget, history included.
2. Battery safety readings get their minimum rates before anything else gets a share.
3. Recovered history never replaces a newer value on the live display.
4. History is fetched only with capacity that the live readings don't need.
5. No gap is hidden. A sample that I haven't got shows as missing, or as lost once the car can't
   supply it. A restart of the tuner hides none either.
6. A value never looks fresher than it is.
7. After a dropout or a reboot, the readings come back without anyone touching the tuner. After a
   reboot that repeats a boot number, against the protocol, that waits for a new number.
8. No sample is saved twice.

## Other rules
- The tuner speaks its own protocol, in PROTOCOL.md, and so does the simulated car. It has no
  authentication, so anyone who can send on the link can pose as either end.
- If the budget can't cover the battery safety minimums, the budget wins. Safety readings share all
  of it, in proportion to their minimums. Nothing else is asked for, and the screen warns.
- History is one sample of each reading per freshness target, from the car's boot. So samples that a
  lowered rate skipped are gaps too, as are those from before the tuner started.
- The car's log doesn't survive a reboot. What hadn't been fetched by then is shown as lost, along
  with the time that the car was off.
- A sample that turns up after it was counted as lost isn't saved, and stays lost.
- The car's clock is taken to run within 0.1% of the van's. Ages allow for that much drift, and a
  worse clock can make a value look a little fresher.
- The car sends all the samples that are due at once. With 200 readings a second, that overflows a
  small radio's queue, and some values get a minute or two old on a narrow link.
- The car goes by its own safety minimums when it chooses what to send first, and when it stops
  hearing the van.
- The budget counts samples' bytes from the car, with their labels. The frames' own fields and the
  van's requests are outside it, and just lower what's measured. On a link of under about 100 B/s
  they leave too little to keep the safety readings fresh.
- The budget starts at the cost of the safety minimums, and is never below 8 B/s. It's an estimate,
  which overshoots the link for a few seconds whenever it probes for more.
- A queue of over 200 ms cuts the budget. So does lasting loss of over 35% with no queue, but never
  below the safety minimums. On a link with 15% to 40% of noise, that limit is the noise plus 30%,
  and a cut that cures the loss is held for 20 seconds. Noise is loss at a rate that the link has
  been seen to carry.
- With steady noise of up to 40% on a wide link, the readings reach their full rates within a minute
  and keep them nine tenths of the time. At 40%, about one simulated drive in 200 falls short.
- A new budget reaches the car with the next request, within a second.
- Three seconds of silence is a dropout, during which only the safety minimums are asked for. The
  budget then resumes at half of what it was, or in full if the car rebooted.
- History is fetched for safety readings first, then by importance, and newest first, at up to 1,000
  samples a second. A sample that's larger than the allowance is asked for until it comes.
- The last sample that a request wants may overrun that second's allowance.
- A recovered sample is shown if it's newer than the value on the display.
- A value gets its `!` a second after it passes its target. Ages are rounded up, and count time that
  the laptop was asleep, unless that was a second or less. Setting its date forward counts as sleep.
- LOST counts every boot but the current one that's in samples.csv, or that this run has heard. Each
  is taken to have lasted until the next began, by the file's times, and at least until its own last
  saved sample. One that this run saw end lasts until the latest moment when the next can have
  begun. A boot with no row for any reading in the list is unknown to a later run.
- Until a restarted tuner hears the car, it takes the boot in the file's last row to be still going.
- An answer shows a repeated boot number if its uptime is less than one that this run had heard
  under that number before the request left. After a dropout, it also does if its uptime is behind
  the time that has passed by over half of the last one. Nothing with that number is used again in
  this run. Samples that come before the first such answer can't be told from late ones, and are
  used.
- From then until a new number is heard, the screen warns above all else, all gaps show as LOST, and
  only the safety minimums are asked for.
- If the car's list of readings differs, the screen says so and none of its samples are used.
- samples.csv is in order of arrival, and is written every second. Its times are UTC, by the van's
  clock, and are early by as long as the quickest request has taken to reach the car. A row that a
  crash damaged stays there, and its sample is fetched again.
- A boot that's heard again carries on from what was saved of it, whichever boots came between. Its
  holes go back from LOST to MISSING, while the car still has them.
- If the disk fails, or a save takes over 3 seconds, the screen warns, and rows wait in memory. If
  some are still unsaved 5 seconds after it's told to stop, the tuner exits with 1.
- A line that's too wide for the terminal is cut after a whole word, and ends with `>`.
- If the output isn't a terminal, a new screen is printed every second.
- A bad option, a bad list or a history folder that another tuner is using exits with 2.
