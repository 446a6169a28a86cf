# carrierfit
A library for C programs that tells whether a radio can transmit a set of carriers. It compiles the
product's capability sheet, and then assigns each requested carrier to a signal path or explains
which limit blocks the request. Configuring the equipment stays with the caller.

## Sheets
A sheet has one statement on each line, and `#` begins a comment.

| Statement | What it says |
|-|-|
| `product NAME` | The product's name, which may have several words. |
| `path NAME LOW to HIGH kHz` | A signal path, and the range that it can transmit in, including both ends. |
| `amplifier NAME POWER mW on PATHS` | The carriers on these paths have at most this much power in all. |
| `span NAME WIDTH kHz on PATHS` | From the lowest edge of a carrier on these paths to the highest is at most this far. |
| `slots NAME COUNT on PATHS` | These paths share this many processing slots, and a carrier takes one. |
| `slots NAME COUNT of WIDTH kHz on PATHS` | The same, but a carrier takes as many slots as are needed to cover its width. |

Amplifiers, spans and slots are all *limits*. `PATHS` is one or more paths that are declared above,
with spaces between them, and a path may be under any number of limits. Numbers are whole, from 0 to
4294967295.
