# Notes

## What must always hold
1. The tuner never asks for more bytes per second than the current budget, history included.
2. Battery safety readings get their minimum rates before anything else gets a share.
3. Recovered history never replaces a newer value on the live display.
4. History is fetched only with capacity that the live readings don't need.
5. No gap is hidden. A sample that I haven't got shows as missing, or as lost once the car can't
   supply it. A restart of the tuner hides none either, and nor does replacing, removing or cutting
   the history file.
6. A value never looks fresher than it is.
7. After a dropout or a reboot, the readings come back without anyone touching the tuner. After a
   reboot that repeats a boot number, against the protocol, that waits for a new number. A trip
   that has become over a second longer holds them back while it looks like a queue (README.md).
8. No sample is saved twice.
9. No saved sample that breaks a limit goes unreported, whatever the order of arrival, and across
   restarts.
10. History that's older than the displayed value never raises or clears an ALARM.
11. A sample that I haven't got never counts as checked.
12. At the same budget, focusing on a reading never gives it a lower rate than it would have had.
13. A focus lasts through dropouts and the car's reboots, without anyone touching the tuner.
14. Battery readings that reach the van are shown, checked and saved, even while the car can't hear
    it, and however long the dropout was. That needs one answer from the car's present boot.
15. Samples from a boot that has never answered a request aren't used, even battery readings. Their
    age, their list and their order among the boots can't be known.

## Other rules
- The tuner speaks its own protocol, in PROTOCOL.md, and so does the simulated car. It has no
  authentication, so anyone who can send on the link can pose as either end.
- If the budget can't cover the battery safety minimums, the budget wins. Safety readings share all
  of it, in proportion to their minimums. Nothing else is asked for, and the screen warns.
- A focus gives way to the budget and the safety minimums. If its reading's full rate doesn't fit,
  it gets all that the other readings' minimums leave. If the budget can't cover every minimum, the
  focus changes nothing, even if it's on a battery reading. Only its RATE shows that.
- Until a focused reading has its full rate, no other gets more than its safety minimum. What it
  then leaves for the others isn't rounded to whole bytes per second.
- History is one sample of each reading per freshness target, from the car's boot. So samples that a
  lowered rate skipped are gaps too, as are those from before the tuner started.
- The car's log doesn't survive a reboot. What hadn't been fetched by then is shown as lost, along
  with the time that the car was off.
- A sample that turns up after it was counted as lost isn't saved, and stays lost.
- The car's clock is taken to run within 0.1% of the van's. Ages allow for that much drift, and a
  worse clock can make a value look a little fresher.
- The car sends all the samples that are due at once. With 200 readings a second, that overflows a
  small radio's queue, and some values get a minute or two old on a narrow link.
- The car goes by its own safety minimums when it chooses what to send first, and when it stops
  hearing the van.
- The budget counts samples' bytes from the car, with their labels. The frames' own fields and the
  van's requests are outside it, and just lower what's measured. On a link of under about 100 B/s
  they leave too little to keep the safety readings fresh.
- The budget starts at the cost of the safety minimums, and is never below 8 B/s. It's an estimate,
  which overshoots the link for a few seconds whenever it probes for more.
- A queue of over 200 ms cuts the budget. So does lasting loss of over 35% with no queue, but never
  below the safety minimums. On a link with 15% to 40% of noise, that limit is the noise plus 30%,
  and a cut that cures the loss is held for 20 seconds. Noise is loss at a rate that the link has
  been seen to carry.
- With steady noise of up to 40% on a wide link, the readings reach their full rates within a minute
  and keep them nine tenths of the time, on a list like the demo's. A very short list can fall short
  of that, and at 40% so can an occasional drive with any list, more often with a focus.
- A noisy link is probed for more, even if it's narrow. That can leave the battery readings up to a
  third older on average, after a sharp fade from the full rates, or on a narrow radio with no
  queue.
- The budget is never raised while frames are queued for over 200 ms. A delay is taken for a longer
  trip once it has lasted 30 seconds. If it's over a second, all the frames' trips also have to have
  been within 200 ms of each other for that long.
- A new budget reaches the car with the next request, within a second.
- Three seconds of silence is a dropout, during which only the safety minimums are asked for. The
  budget then resumes at what it was, and is cut as usual if the link has come back narrow. After a
  queue of over a second, it only resumes once that's seen to be gone, or the car has rebooted.
- In a dropout, the tuner looks every 10 seconds for a new address of the radio's or its own. It
  goes on listening at each one that it has used.
- History is fetched for safety readings first, then by importance, and newest first, at up to 1,000
  samples a second. A sample that's larger than the allowance is asked for until it comes.
- After eight requests of over 255 bytes in a row go unanswered, the next is kept to that size. As
  more go unanswered that rises to four requests in five, and it ends with the first long one that's
  answered. On a radio that carries any size, 40% noise can slow history by a few percent that way.
- The last sample that a request wants may overrun that second's allowance.
- A recovered sample is shown if it's newer than the value on the display.
- A value gets its `!` a second after it passes its target. Ages are rounded up, and count time that
  the laptop was asleep, unless that was a second or less. Setting its date forward counts as sleep.
- LOST counts every boot but the current one that's in samples.csv, or that this run has heard. Each
  is taken to have lasted until the next began, by the file's times, and at least until its own last
  saved sample. One that this run saw end also lasts until the latest moment when the next can have
  begun. A boot with no row for any reading in the list is unknown to a later run.
- Until a restarted tuner hears the car, it takes the boot in the file's last row to be still going.
- An answer shows a repeated boot number if its uptime is less than one that this run had heard
  under that number before the request left. After a dropout, it also does if its uptime is behind
  the time that has passed by over half of the last one. Nothing with that number is used again in
  this run. Samples that come before the first such answer can't be told from late ones, and are
  used.
- From then until a new number is heard, the screen warns above all else, all gaps show as LOST, and
  only the safety minimums are asked for.
- If the car's list of readings differs, the screen says so and none of its samples are used.
- samples.csv is in order of arrival, and is written every second. Its times are UTC, by the van's
  clock, and are early by as long as the quickest request has taken to reach the car. A row that a
  crash damaged stays there, and its sample is fetched again.
- The tuner looks at samples.csv every second, and reads it again if anyone else has changed it in
  any way. It then counts as received just what the file has and what's waiting to be saved. Within
  five seconds it shows what's lacking, and it fetches again what the car still has. A
  removed file is made anew with the next sample, but a removed folder is a disk that has failed.
- A changed file takes nothing from the displayed values, the limits' lines or the boots that this
  run knows. Any other boots and breaches in it are added, with no bell.
- A boot that's heard again carries on from what was saved of it, whichever boots came between. Its
  holes go back from LOST to MISSING, while the car still has them.
- If the disk fails, or a save takes over 3 seconds, the screen warns, and rows wait in memory. If
  some are still unsaved 5 seconds after it's told to stop, the tuner exits with 1.
- A limit is written in digits, with no exponent. Zeros at its end count as places, so 60.50 has
  two. Without its point, it has to fit in 64 bits.
- Within a boot, "earliest" and "latest" go by the samples' numbers. Between boots, they go by the
  samples' times.
- A restarted tuner displays no value until one arrives, so its lines all begin EARLIER until then.
- A sample that's heard but isn't saved, such as one that was already counted as lost, still counts
  toward the screen's lines until the tuner is restarted. The report doesn't have it.
- The bell rings for a sample that breaks a limit and joins no known excursion, whether it's live or
  recovered, and even if its line isn't among the six. It doesn't ring for what the file already
  had.
- A saved value can be read if it has `count` numbers, with no more places than `decimals`, by the
  present list. In the report, a row that's passed over doesn't lengthen its boot, and doesn't make
  a later row a repeat.
- A whole row whose time or value can't be read isn't fetched again, and GAPS and LOST take it for
  received. The report and the screen's lines pass over it, and it isn't counted as checked.
- A line that's too wide for the terminal is cut after a whole word, and ends with `>`.
- If the output isn't a terminal, a new screen is printed every second.
- A bad option, a bad list or a history folder that another tuner is using exits with 2.
