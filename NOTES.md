# Notes

## Open questions
- **What does the real car speak?** SPEC.md names no radio or protocol. The tuner will use a
  protocol of its own over UDP, and come with a simulated car that speaks it.
- **What if the budget can't cover the battery safety minimums?** Two rules then disagree. The
  budget wins, because asking for more only queues stale values in the radio. Safety readings share
  all of it, and nothing else is sent.
- **Does the car's log survive a reboot?** It's taken not to, like the rates. What hadn't been
  fetched by then is shown as lost.

## What must always hold
1. The tuner never asks for more bytes per second than the current budget, history included.
2. Battery safety readings get their minimum rates before anything else gets a share.
3. Recovered history never replaces a newer value on the live display.
4. History is fetched only with capacity that the live readings don't need.
5. No gap is hidden. A sample that I haven't got shows as missing, or as lost once the car can't
   supply it.
6. A value never looks fresher than it is.
7. After a dropout or a reboot, the readings come back without anyone touching the tuner.
