# Notes

## Open questions about the spec
- **May two carriers on one path overlap in frequency?** The spec names no such limit, and some
  radios do put a narrow carrier inside a wide one. So they may, and keeping them apart is left to
  the caller.
- **Must every path have an amplifier?** The spec doesn't say, so a sheet compiles without one, and
  such a path carries any power.

## Rules that must always hold
1. When I'm told that my carriers fit, each has a path, and its full width is inside that path's
   range.
2. When I'm told that my carriers fit, no amplifier, span or pool of slots is over its budget, even
   by one milliwatt or one kilohertz.
3. A carrier that I pinned to a path is never moved.
4. I'm only told that a request is impossible if no assignment exists. Running out of steps is never
   reported as impossible.
5. A refusal has reasons, and each is true: the limits that it names really do block the carriers
   that it names.
6. A search ends, and takes no more steps than I allowed.
7. A mistake in a sheet or a request is reported. It's never guessed at, and never crashes my tool.
