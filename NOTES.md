# Notes

## Open questions about the spec
- Should ten million steps assign equal groups of antennas on any alike antennas at all? The ticket's
  cases have one path for each band and amplifier. README.md lists three harder kinds of radio and
  request that can stay undecided, so the promise below leaves those out.

## Rules that must always hold
1. When I'm told that my carriers fit, each has all its branches, on different paths and antennas,
   and its full width is inside the range of each of those paths.
2. When I'm told that my carriers fit, no amplifier, span or pool of slots is over its budget, even
   by one milliwatt or one kilohertz, with every branch counted.
3. When I'm told that my carriers fit, no two on one antenna are closer than its gap, even by half a
   kilohertz.
4. A carrier has a branch on every path that I pinned it to.
5. I'm only told that a request is impossible if no assignment exists. Running out of steps is never
   reported as impossible.
6. A refusal has reasons, and each is true: the limits that it names really do block the carriers
   that it names.
7. A search ends, and takes no more steps than I allowed.
8. A mistake in a sheet or a request is reported. It's never guessed at, and never crashes my tool.
9. If my new carriers can be added without moving any that's on air, I'm never given an assignment
   that moves one.
10. Saying where my carriers are today never gets a request refused that would fit.
11. If my request fits by moving just the carriers that have to move, I'm never given an assignment
    that moves another.
12. A reason that may name more than it has to says so.

## Other rules
- A carrier's frequency is its center. An odd width puts its edges on half kilohertz, which are
  compared exactly. A span's `needed` is then rounded up.
- A branch is never split between paths, even if their ranges meet.
- Different carriers may overlap on a path that has no antenna.
- A pin outranks a present path. A carrier whose pins leave too few branches for its present paths is
  moved, and that's no error. A path may be both, and then takes one branch.
- The searches share one budget, however large. Until it's known whether the carriers that don't have
  to move can all stay, the answer is undecided, even if an assignment that moves one would be easy to
  find. If they can't, the rest of the search gets the steps that are left. So the answer may be
  undecided, or its conflict cut down differently, where the same budget would have been enough without
  present paths.
- A carrier of 0 mW is allowed, and still takes its span and slots.
- The same sheet, request and budget always give the same answer. If several assignments exist, no
  particular one is promised.
- A refusal lists every carrier that has a reason of its own, in the request's order, and then every
  limit that's overloaded by itself, in the sheet's order. Only if there are none does it give a
  conflict, and then just one, so mending that may bring out another.
- A carrier's own reason is the first that applies: a pin that can't hold it, no path that can, or too
  few antennas. Of several such pins, it names the first that the carrier lists.
- An overloaded limit counts the fewest branches that each carrier must put under it, going by ranges,
  pins and one branch to a path, and not by antennas. It leaves out the carriers that have a reason of
  their own. An antenna is never listed as overloaded.
- Refusals name whole carriers, and a conflict is cut down by whole carriers. Leaving an antenna out of
  a conflict also lets one carrier's branches share it.
- On a radio of 16 or 32 alike antennas, ten million steps assign a request that splits them into two
  or four equal groups, each sending one carrier at each of up to four frequencies, in any order and
  whatever powers the amplifiers allow. README.md lists the exceptions.
- If each of those antennas has one amplifier, ten million steps also assign a request whose carriers
  take every antenna at each of up to four frequencies, with one power at each, however they're split.
  Both hold even if that fills each amplifier exactly. Finer splits with unequal powers, and other
  crowded requests on many alike paths, may stay undecided.
- On 16 or 32 alike antennas, ten million steps refuse a request that wants more antennas at a
  frequency than there are, or more power in all than the total of any amplifiers that between them are
  on every path that it can use. That holds with caps on some paths, and in any order of the sheet's
  lines, unless amplifiers overlap in a web across many antennas.
- Even a plainly impossible request is undecided if the budget is too small to look at it. An empty
  request fits with no steps.
- A request's error names its first malformed carrier. If that has several mistakes, it's the first of
  these: a zero width, an unknown pin, zero branches, more pins than branches, a repeated pin, an
  unknown present path, more present paths than branches, and a repeated present path. The small
  caller keeps that order, but first reports any argument that it can't read at all.
- A request of 2^31 carriers or more is an error, whatever they are, since its sums could overflow.
  Sheets and requests have no other maximum size.
- Cutting a conflict down is paid for from the same budget, and costs extra where it has more than
  256 paths and limits in all. Checking a request for mistakes and listing a refusal's other reasons
  cost no steps, so a small budget never cuts those short.
- A sheet has one product and at least one path, and a path's range ends above its start. It needs no
  amplifier and no closing statement. Compiling stops at the first mistake.
- A path has at most one antenna. Listing it under a second is a mistake on that line, which is judged
  after the line's other mistakes.
- Names and units are case-sensitive. No two paths share a name, and no two limits do. A limit can't
  list a path twice.
- A sheet is UTF-8 with no zero byte, apart from its comments. A byte order mark and CR LF line ends
  are accepted.
- Any other line break is a mistake, since a limit after it could be lost in a comment. Those are a
  vertical tab, U+0085, U+2028, U+2029, and a CR or a form feed with text on both sides.
