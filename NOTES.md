# Notes

## Open questions about the spec
- **May two carriers on one path overlap in frequency?** The spec names no such limit, and some
  radios do put a narrow carrier inside a wide one. So they may, and keeping them apart is left to
  the caller.
- **Must every path have an amplifier?** The spec doesn't say, so a sheet compiles without one, and
  such a path carries any power. A sheet that has lost its last lines may then compile, and allow too
  much. Requiring an amplifier would catch some of those, and a closing statement all of them.
- **How large can a sheet or a request be?** The spec gives no size, so none is refused, short of 2^31
  carriers. With thousands of paths or carriers, a call can take seconds and gigabytes (README.md, Time
  and memory). A stated maximum would let those be errors. If such sizes are real, the search needs a
  leaner way to keep its branches.
- **Must a crowded radio with many alike paths always get a verdict?** The spec allows undecided, so
  the search tries alike paths one by one. Ten carriers that each need a span of their own, on nine
  such paths, are undecided after ten million steps. Treating those paths as one would decide that.

## Rules that must always hold
1. When I'm told that my carriers fit, each has a path, and its full width is inside that path's
   range.
2. When I'm told that my carriers fit, no amplifier, span or pool of slots is over its budget, even
   by one milliwatt or one kilohertz.
3. A carrier that I pinned to a path is never moved.
4. I'm only told that a request is impossible if no assignment exists. Running out of steps is never
   reported as impossible.
5. A refusal has reasons, and each is true: the limits that it names really do block the carriers
   that it names.
6. A search ends, and takes no more steps than I allowed.
7. A mistake in a sheet or a request is reported. It's never guessed at, and never crashes my tool.

## Other rules
- A carrier's frequency is its center. An odd width puts its edges on half kilohertz, which are
  compared exactly. A span's `needed` is then rounded up.
- A carrier is never split between paths, even if their ranges meet.
- A carrier of 0 mW is allowed, and still takes its span and slots.
- The same sheet, request and budget always give the same answer. If several assignments exist, no
  particular one is promised.
- A refusal lists every carrier that has no path, in the request's order, and then every limit that's
  overloaded by itself, in the sheet's order. Only if there are none does it give a conflict, and then
  just one, so mending that may bring out another.
- Even a plainly impossible request is undecided if the budget is too small to look at it. An empty
  request fits with no steps.
- A request's error names its first malformed carrier. If that has both mistakes, it's the width.
- A request of 2^31 carriers or more is an error, whatever they are, since its sums could overflow.
- Cutting a conflict down is paid for from the same budget, and costs extra where it has more than
  256 paths and limits in all. Checking a request for mistakes and listing a refusal's other reasons
  cost no steps, so a small budget never cuts those short.
- A sheet has one product and at least one path, and a path's range ends above its start. Compiling
  stops at the first mistake.
- Names and units are case-sensitive. No two paths share a name, and no two limits do. A limit can't
  list a path twice.
- A sheet is UTF-8 with no zero byte, apart from its comments. A byte order mark and CR LF line ends
  are accepted.
- Any other line break is a mistake, since a limit after it could be lost in a comment. Those are a
  vertical tab, U+0085, U+2028, U+2029, and a CR or a form feed with text on both sides.
