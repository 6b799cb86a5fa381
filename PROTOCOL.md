# The radio protocol
Each message is one UDP datagram. It begins with a letter and ends with the CRC-32 of all that came
before, and one that's damaged is ignored. `u8` and `u32` are big-endian, and `var` is an unsigned
LEB128 number. Both ends number the readings by their order in the list, from 0.

The car takes sample *n* of a reading *n* × `fresh_ms` after it boots, and logs it. A sample's value
is `count` signed big-endian numbers of `bytes` bytes each. The car's clock has to run within 0.1%
of the van's.

## From the van
A request goes out every second. It says everything, so none has to be repeated or acknowledged.

| Field | Type | Meaning |
|-|-|-|
| kind | `R` | |
| run, number | u32, var | The request's ticket. `run` is random, and `number` counts up within it |
| list | u32 | The CRC-32 of a line `name,bytes,count,decimals,fresh_ms` and LF for each reading |
| history | var | The most bytes per second to spend on the wanted samples |
| rates | var count, then a var each | How many samples of each reading to send per 1,000 seconds |
| wanted | the rest | Samples to send from the log, in place of any that were wanted before |

A wanted sample is `reading` × 2³² + `number`, written as its zigzag-coded difference from the one
before, or from 0. The car sends them in order. While one is waiting, it saves up the `history`
allowance for it, from one request to the next.

A request may be longer than the car's frames. If those of over 255 bytes go unanswered, the van
keeps most of them to that size, by wanting fewer samples.

The car answers each request with a status. It obeys it too, unless the list isn't its own, or it
has already obeyed a later request of that run. After 10 seconds with no request to obey, it sends
only battery safety readings, at no more than their minimums.

## From the car
Every frame is at most 255 bytes, and begins with these fields.

| Field | Type | Meaning |
|-|-|-|
| kind | `S`, `L` or `H` | A status, live samples or history |
| boot | u32 | A random number that's new at each boot |
| uptime | var | Milliseconds since the boot, up to 400 days |
| sent | var | The bytes of all the samples sent since the boot, with this frame's |

If an answer's uptime has gone back under the same `boot`, the van uses nothing more from that
number.

A status goes on with the request's ticket, the car's own `list`, and a `var` that's the uptime
which its log reaches back to.

The other two go on with samples. Each is its reading (u8), its number (u32) and its value. Those
are the bytes that the budget and `sent` count.

Many samples fall due at once, and a full radio drops what comes last. So the car sends the safety
readings first, and otherwise varies the order, or the same readings would be dropped every time.
