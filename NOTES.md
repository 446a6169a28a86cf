# Notes

## Open questions about the spec
There are none.

## Rules that must always hold
1. When I'm told that my carriers fit, each has all its branches, on different paths and antennas.
   It has one on every path that I pinned it to, and its full width is inside the range of each path.
2. When I'm told that my carriers fit, no amplifier, span or pool of slots is over its budget, even
   by one milliwatt or one kilohertz, with every branch counted. No two carriers on one antenna are
   closer than its gap, even by half a kilohertz.
3. If my request fits by moving just the carriers that have to move, I'm never given an assignment
   that moves another. So if they can all stay, they do.
4. I'm only told that a request is impossible if no assignment exists. Neither running out of steps
   nor saying where my carriers are today gets a request refused that would fit.
5. A refusal has reasons, and each is true: the limits that it names really do block the carriers
   that it names. A reason that may name more than it has to says so.
6. A search ends, and takes no more steps than I allowed.
7. A mistake in a sheet or a request is reported. It's never guessed at, and never crashes my tool.

## Other rules
- An odd width puts a carrier's edges on half kilohertz, which are compared exactly. A span's `needed`
  is then rounded up.
- A carrier of 0 mW is allowed, and still takes its span and slots.
- A path that's both a pin and a present path takes one branch.
- The same sheet, request and budget always give the same answer. If several assignments exist, no
  particular one is promised.
- Until it's known whether the carriers that don't have to move can all stay, the answer is undecided,
  even if an assignment that moves one would be easy to find. Finding that out takes steps, so present
  paths can also change how far a conflict is cut down.
- If several of a carrier's pins can't hold it, its reason names the first that it lists.
- A conflict is cut down by whole carriers. Leaving an antenna out of it also lets one carrier's
  branches share that antenna.
- Cutting a conflict down costs extra steps where it has more than 256 paths and limits in all.
  Checking a request for mistakes and listing a refusal's other reasons cost no steps, so a small
  budget never cuts those short.
- Even a plainly impossible request is undecided if the budget is too small to look at it. An empty
  request fits with no steps.
- Having 2^31 carriers or more is reported ahead of any carrier's mistake. Sheets and requests have no
  other maximum size.
- The small caller reports an argument that it can't read at all ahead of any other mistake in the
  request.
- A sheet has one product and at least one path, and a path's range ends above its start.
- Listing a path under a second antenna is a mistake on that line, which is judged after the line's
  other mistakes.
- Names and units are case-sensitive. No two paths share a name, and no two limits do. A limit can't
  list a path twice.
- A sheet is UTF-8 with no zero byte, apart from its comments. A byte order mark and CR LF line ends
  are accepted.
- Any other line break is a mistake, since a limit after it could be lost in a comment. Those are a
  vertical tab, U+0085, U+2028, U+2029, and a CR or a form feed with text on both sides.
