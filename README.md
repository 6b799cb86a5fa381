# Solar Car Telemetry Tuner
Keeps a fading radio link to a solar car useful. It measures what gets through, tells the car how
often to send each reading, reconnects after dropouts and reboots, and fetches missed history with
the capacity that's left over.

## Try it
Build it with `stet release -o out/tuner`. In one terminal, start a simulated car, whose radio
carries 3,000 B/s, fades to 400, drops out and comes back, and which then reboots:

    out/tuner car --readings demo/readings.csv --listen 127.0.0.1:7411 --route 3000:20s,400:15s,0:8s,3000:30s,reboot

In another, start the tuner, and stop it with Ctrl-C:

    out/tuner run --readings demo/readings.csv --car 127.0.0.1:7411 --history history

During the dropout, its screen begins like this:

    NO CONTACT for 7.4s, reconnecting
    Budget 21 B/s: 21 for live values, 0 for history
      READING           VALUE            AGE     RATE  GAPS  MISSING  LOST
    * pack_voltage      130.37 V        7.5s!    1 Hz    23      13s     -
    * pack_current      11.76 A         7.4s!    1 Hz    42      15s     -

`*` marks a battery safety reading, and `!` a value that's older than its target. MISSING is history
that can still be fetched, in GAPS pieces, and LOST is history that the car no longer has. Every
sample goes to history/samples.csv, and a tuner that's restarted carries on from that file.

To see the rates that a budget of 300 B/s would give:

    out/tuner plan 300 --readings demo/readings.csv

A real car has to speak [PROTOCOL.md](PROTOCOL.md), through a radio that carries UDP.

## The list of readings
It's a CSV file of up to 256 readings, like demo/readings.csv, and needs all of these columns.

| Column | Meaning |
|-|-|
| name | Letters, digits and underscores |
| unit | Shown after the value. It may be empty |
| bytes, count | A sample is `count` signed numbers (1 if empty) of 1 to 4 bytes, and 200 bytes at most |
| decimals | Each number's decimal places, up to 9 (0 if empty) |
| importance | From 1 to 100 |
| fresh_ms | The freshness target, from 10 to 1,000,000. The car takes and logs a sample this often |
| safety_min_hz | The minimum rate of a battery safety reading, and empty for any other |

When not everything fits, each rate is in proportion to √(importance ÷ (size × target)), and stays
between the reading's minimum and one sample per target. The crew can change `unit`, `importance`
and `safety_min_hz` in the van alone. The other columns have to match the car's.

## What's proved
- The rates and the history allowance in a request never add up to more than the budget of that
  moment.
- If any safety reading is asked for at less than its minimum, then no other reading is asked for,
  no safety reading gets more than its minimum, and history gets nothing. The planner gives every
  minimum whenever the budget covers them, and every full rate whenever it covers those.
- History gets an allowance only when every reading is at its full rate.
- A value on the display is only ever replaced by one from a later boot, or by a later sample of the
  same boot. Telling which boot is later is only tested.
- In a reading's list of gaps, an arrival removes just that sample, and giving up removes just the
  samples before the cutoff. Choosing the cutoff, and the counts on the screen, are only tested.

## What's only tested
The rest: measuring the link and setting the budget, the proportions between rates, the bytes on the
air, reconnecting, ages, which samples are fetched, the screen's text and the history file. The
tests run the tuner against the simulated car through fades, noise, reordering, reboots, kills and
failing disks, and over real sockets. It has never met a real car or radio.
