# carrierfit
This is a library for C programs that tells whether a radio can transmit a set of *carriers*, which
are channels that each have a center frequency, a width and a power. It first compiles the product's
*sheet*, a short text that lists the radio's signal paths and the limits that they share, such as
amplifiers. It then searches for a way to place the carriers on those paths, within a *budget* of steps
that you choose. Configuring the equipment stays with the caller.

A request gets one of three verdicts. It's *assigned*, with the paths for each carrier, or *refused*,
with the limits that block it, or *undecided* if the steps ran out first. It's proved that an
assignment keeps every limit, and that a refused request has no assignment. That a practical budget is
enough for a verdict is mostly just tested. The last two sections give the details.

## Try it
Run these commands in this folder. They prove and build the library, which takes a few minutes the
first time, and then build the small caller in hosts/c/plan.c:

    stet release carrierfit.stet --lib c -o dist/c
    cc -O2 -iquote dist/c hosts/c/plan.c dist/c/libcarrierfit.a -pthread -o dist/plan

Give the caller a sheet, a budget and some carriers. Each is `CENTER_KHZ,WIDTH_KHZ,POWER_MW`, then
`xBRANCHES` if it has several, and then `,PATHS` to *pin* it to paths that it must use, with spaces
between them. The caller exits with 0 for assigned, 1 for refused, 2 for bad input or a failed write,
and 3 for undecided.

    $ dist/plan sheets/heron.sheet 100000 1815000,20000,40000 1870000,20000,20000 2140000,20000,40000,A1
    Heron 2T dual band: assigned
      carrier 1 on path B3
      carrier 2 on path A3
      carrier 3 on path A1

    $ dist/plan sheets/heron.sheet 100000 1815000,20000,35000 1870000,20000,35000 2120000,5000,5000 2140000,20000,35000
    Heron 2T dual band: refused
      every way to place carriers 1, 2 and 4 breaks amplifier PA-A (60000 mW) or amplifier PA-B (60000 mW)

## Several antennas
A carrier that's sent from several antennas at once has a *branch* for each. Every branch takes the
carrier's full width and power, and its own slots, under each limit on its path. No two of a carrier's
branches share a path or an antenna. Each pin gets one branch, and the others are free.

sheets/egret.sheet has two antennas:

    product Egret 2T

    path A3 1805000 to 1880000 kHz
    path B3 1805000 to 1880000 kHz
    path A1 2110000 to 2170000 kHz
    path B1 2110000 to 2170000 kHz

    amplifier PA-A 60000 mW on A3 A1
    amplifier PA-B 60000 mW on B3 B1

    antenna A 200 kHz on A3 A1
    antenna B 200 kHz on B3 B1

The first request sends a carrier in each band from both antennas. In the second, the new carrier
would touch the other on either antenna, and they have to be 200 kHz apart.

    $ dist/plan sheets/egret.sheet 100000 1815000,20000,40000x2 "2140000,20000,20000x2,A1 B1"
    Egret 2T: assigned
      carrier 1 on paths A3 B3
      carrier 2 on paths A1 B1

    $ dist/plan sheets/egret.sheet 100000 1815000,20000,40000x2 1830000,10000,10000
    Egret 2T: refused
      every way to place carriers 1 and 2 breaks antenna A (200 kHz gap) or antenna B (200 kHz gap)

## Adding to a working radio
Moving a carrier that's on air drops its calls. So a carrier may list its *present paths*, which it's
on today, in any order. It *stays* if it's assigned all of them, and otherwise it's *moved*. It may
list fewer than it has branches, and a new carrier lists none. In the small caller they're an argument
that begins with `@`, straight after the carrier, as in `1815000,20000,20000x2 "@A3 B3"`.

If every carrier can stay, they all do. In the first request, the new carrier goes on the amplifier
that has room. In the second, neither has room until a carrier is moved.

    $ dist/plan sheets/egret.sheet 100000 1815000,20000,20000 @A3 2140000,20000,50000
    Egret 2T: assigned
      carrier 1 on path A3
      carrier 2 on path B1

    $ dist/plan sheets/egret.sheet 100000 1815000,20000,30000 @A3 1870000,20000,30000 @B3 2140000,20000,40000
    Egret 2T: assigned
      carrier 1 on path B3 (moved)
      carrier 2 on path B3
      carrier 3 on path A1

A carrier *has to move* if its present paths and pins, taken together, include a path whose range
doesn't hold it, two paths on one antenna, or more paths than it has branches. It needn't keep any of
its present paths. If all the other carriers can stay, they do, as when this third one is retuned:

    $ dist/plan sheets/egret.sheet 100000 1815000,20000,20000 @B3 2120000,10000,10000 @B1 2160000,10000,1000 @A3
    Egret 2T: assigned
      carrier 1 on path B3
      carrier 2 on path B1
      carrier 3 on path A1 (moved)

If they can't, the request is searched again as if it had no present paths, with the steps that are
left. Any carriers may then be moved, and not just the fewest, so pin those that mustn't be.

## Sheets
A sheet has one statement on each line, and `#` begins a comment.

| Statement | What it says |
|-|-|
| `product NAME` | The product's name, which may have several words. |
| `path NAME LOW to HIGH kHz` | A signal path, and the range that it can transmit in, including both ends. |
| `amplifier NAME POWER mW on PATHS` | The branches on these paths have at most this much power in all. |
| `span NAME WIDTH kHz on PATHS` | From the lowest edge of a carrier on these paths to the highest is at most this far. |
| `slots NAME COUNT on PATHS` | These paths share this many processing slots, and a branch takes one. |
| `slots NAME COUNT of WIDTH kHz on PATHS` | The same, but a branch takes as many slots as are needed to cover its width. |
| `antenna NAME GAP kHz on PATHS` | Any two carriers on these paths are at least this far apart, edge to edge. With 0 they may touch. |

Amplifiers, spans, slots and antennas are all *limits*. `PATHS` is one or more paths that are declared
above, with spaces between them. A path may be under any number of limits, but only one antenna.
Carriers may overlap on a path that has no antenna. Numbers are whole, from 0 to 4294967295.

## Calling it from C
dist/c/carrierfit.h documents each type and function. Build this program as you did the small caller.

```c
#include <stdio.h>
#include <string.h>
#include "carrierfit.h"

int main(void) {
  const char *text = "product Wren\npath A 1805000 to 1880000 kHz\namplifier PA 40000 mW on A\n";
  carrierfit_SheetOrSheetError sheet = carrierfit_compile((carrierfit_Bytes){(const uint8_t *)text, strlen(text)});
  if (sheet.kind == carrierfit_SheetOrSheetError_failed) {
    fprintf(stderr, "%.*s\n", (int)sheet.failed.message.size, sheet.failed.message.data);
    carrierfit_drop_SheetError(&sheet.failed);
    return 1;
  }

  carrierfit_Carrier carrier = {.center_khz = 1842500, .width_khz = 20000, .power_mw = 50000};
  carrierfit_AnswerOrRequestError answer = carrierfit_fit(&sheet.ok, (carrierfit_CarrierSlice){&carrier, 1}, 10000000);
  if (answer.kind == carrierfit_AnswerOrRequestError_ok) {
    carrierfit_Verdict *verdict = &answer.ok.verdict;
    if (verdict->kind == carrierfit_Verdict_assigned) puts("It fits.");
    if (verdict->kind == carrierfit_Verdict_undecided) puts("Try again with more steps.");
    if (verdict->kind == carrierfit_Verdict_refused) {
      // amplifier PA allows 40000 mW, but would need 50000 mW for carrier 1
      carrierfit_Text why = verdict->refused.data[0].message;
      printf("%.*s\n", (int)why.size, why.data);
    }
    carrierfit_drop_Answer(&answer.ok);
  } else {
    puts("The request has a mistake, which answer.failed names.");
  }

  carrierfit_drop_Sheet(&sheet.ok);
}
```

A carrier has one branch, no pins and no present paths unless it says otherwise. An assignment has a
list for each carrier, with the indexes of its paths in the sheet's order.

To pin a carrier, look its path up by name, and check that the sheet has it. Without that check, a
misspelled name would pin the carrier to the first path. These lines go before the call of
`carrierfit_fit` above, and also show how to set the number of branches:

```c
carrierfit_IntOrNone path = carrierfit_Sheet_find_path(&sheet.ok, (carrierfit_Bytes){(const uint8_t *)"A", 1});
if (!path.is_some) {
  fputs("The sheet has no such path.\n", stderr);
  carrierfit_drop_Sheet(&sheet.ok);
  return 1;
}

int64_t pins[] = {path.value};
carrier.pins = (carrierfit_IntList){.data = pins, .size = 1};
carrier.branches = (carrierfit_U32OrNone){.is_some = true, .value = 1};
```

`present_paths` is a list like `pins`, and once the verdict is assigned, `carrierfit_is_moved` tells
whether a carrier was moved:

```c
carrierfit_IntList route = verdict->assigned.data[0];
if (carrierfit_is_moved(&carrier, (carrierfit_IntSlice){route.data, route.size})) puts("It's moved.");
```

Several threads may use one sheet at once. Text has no zero byte after it. Indexes count from 0, but
messages count carriers from 1.

Each reason for a refusal has a message, the carriers and limits that it's about, and a cause:

| Cause | What it means |
|-|-|
| `outside_pinned_path` | The carrier is pinned to a path whose range doesn't hold it. It has that path's index. |
| `out_of_range` | No path's range holds the carrier. |
| `too_few_antennas` | The carrier has more branches than there are antennas with a path that holds it, where such a path with no antenna counts as one. It has both numbers, and the limits are those antennas. |
| `over_limit` | The carriers have branches with no way around the limit, which need more than it allows. It has both numbers, and `needed` takes 128 bits. The limit is never an antenna. |
| `conflict` | Every way to place the carriers breaks one of the limits. Without any one of these carriers or limits, the rest of them would fit. |
| `broad_conflict` | The same, but the steps ran short while it was being cut down, so it may name more than it has to. Its message ends with `(some of these may play no part, as the steps ran short)`. |

## Time and memory
A step is one look at one carrier. A request for a dozen carriers usually takes a few thousand, and
ten million take about 0.1 s on a sheet of 64 paths. Steps get slower on much larger sheets, so ten
million can take 1 s on 1,000 paths, and 10 s on 4,000 paths or with 4,000 limits on one path.

A look at a carrier covers all of its branches, so ten million steps can take 1 s on 32 antennas.
Placing one carrier on 2,000 of 4,000 antennas takes 0.6 s, and on 10,000 of 20,000 takes minutes.
Asking for more branches than there are antennas costs nothing extra.

Memory grows with the square of the number of carriers, to about 25 MB for 1,000 on 250 paths, and
550 MB for four times as many of each. If they have several branches, it follows carriers times
branches in all. A sheet with a limit for each path grows with the square of
its paths, to 100 MB for 40,000. Running out of memory ends the process, unless the call is inside
`carrierfit_TRY`, which can also cap it. Give each request a fresh heap, as this function does. A heap
is lost once it's freed or a call on it runs out of memory, and any later call on it gives
`carrierfit_HEAP_LOST` without being made.

```c
// Returns true if the carriers are assigned within ten million steps and 64 MB.
bool is_assigned(const carrierfit_Sheet *sheet, carrierfit_CarrierSlice carriers) {
  carrierfit_Heap heap = {.limit = 64 << 20};
  carrierfit_AnswerOrRequestError answer;
  if (carrierfit_TRY(&heap, answer = carrierfit_fit(sheet, carriers, 10000000)) != carrierfit_RETURNED) return false;

  bool assigned = answer.kind == carrierfit_AnswerOrRequestError_ok
    && answer.ok.verdict.kind == carrierfit_Verdict_assigned;
  carrierfit_free_heap(&heap);  // This frees the answer too, in place of carrierfit_drop_Answer.
  return assigned;
}
```

## Radios with 16 or 32 alike antennas
On such a radio, a budget of ten million steps gives these verdicts. They're tested, and not proved.
The first two hold even if the request fills each amplifier exactly.

**Equal groups are assigned.** A request is assigned if it splits the antennas into two or four equal
groups that each send one carrier at each of up to four frequencies, in any order and at any powers that
the amplifiers allow. If a million steps haven't decided it, the search spends up to nine million on
trying the antennas in groups. There are three exceptions, which may stay undecided:
- The arrangement needs unlike groups to share a limit, such as a supply for a pair of antennas.
- It has to fit around pins or present paths on just part of a group.
- It's an almost exact fit of nearly equal powers, on antennas that have two paths for one band with
  different limits. Even then, a miss is rare.

**One power at each frequency is assigned,** if each antenna has one amplifier. The carriers take every
antenna at each of up to four frequencies, and may be split in any way, so long as the amplifiers allow
those powers.

**Asking for more than there is gets a refusal.** That covers a request that wants more antennas at a
frequency than there are. It also covers one that wants more power in all than the total of any
amplifiers that between them are on every path that it can use. It holds with caps on some paths, and
in any order of the sheet's lines, unless the amplifiers overlap in a web across many antennas.

**Beyond those promises, a verdict can be hard to get.** The examples here are for 32 antennas that each
have three bands and one amplifier of 80000 mW.
- Finer splits with unequal powers may stay undecided even though they fit, and so may other crowded
  requests on many alike paths.
- Some plainly impossible requests stay undecided under any practical budget. One is
  `1815000,20000,50000x16 2140000,20000,40000x17`, which needs 33 amplifiers.
- One more small carrier can turn a quick refusal into undecided. Ten thousand steps refuse
  `2630000,20000,60000x8 2670000,20000,30000x16 1835000,20000,60000x16`, but with `2140000,5000,1`
  added, a hundred million don't.
- Trying groups uses steps, so it can cost a verdict. If it finds nothing, the search starts again with
  the steps that are left, which may be too few where the whole budget would have been enough.
- A large budget can make a quick refusal take many seconds, as the steps go on cutting its conflict
  down. With a billion steps, the refusal above takes minutes.

## What's proved
For every text, with its meaning as grammar.stet defines it:
- A compiled sheet has just the product, paths and limits that its text states, in order and with
  their numbers. Each limit is on all the paths that its line lists, and on no others.
- A text is an error exactly when it has a mistake, such as a second antenna on a path. The error has
  the first mistake's kind and line. A sheet that's cut short may have no mistake, and just lack limits.
- Looking up a path's name gives a path with that name, or nothing if the sheet has none.

For every compiled sheet, request and budget, with an assignment as rules.stet defines it:

**Assignments**
- Each carrier gets all its branches, on different paths and antennas, listed in the sheet's order.
  Every pin is kept, and the carrier's full width is inside the range of each of its paths.
- No amplifier, span or pool of slots is exceeded, with every branch counted. No two carriers on an
  antenna are closer than its gap.
- If every carrier can stay on its present paths, you're never given an assignment that moves one.
- If the request fits by moving just the carriers that have to move, you're never given an assignment
  that moves another. Otherwise any of them may be moved.
- `carrierfit_is_moved` is true exactly when a present path is left out.

The search checks the first two rules on every assignment before it returns one, and that check is
proved to be exact. harms.stet states them again in other terms, which are proved too.

**Refusals**
- A request is only refused if it has no assignment, even with carriers moved. So neither present
  paths nor running out of steps can get a request refused that would fit.
- The carriers that a reason lists wouldn't fit even by themselves, under just the limits that it lists.
- A refusal lists every carrier that's outside a pinned path, out of range or short of antennas, in
  order, with the first of those causes that applies. A shortage has the right numbers and antennas.
- It then lists every amplifier, span and pool of slots that the remaining carriers must overload, in
  order. Each `over_limit` has what the limit allows, the carriers that must use it, and the least that
  they'd need. "Must" goes by ranges, pins and one branch to a path. It ignores antennas and the other
  limits, so raising the limit to `needed` may not be enough.
- If there's nothing to list, it gives just one conflict, so mending that may bring out another. A
  `conflict` names no carrier or limit that it could do without. A `broad_conflict` may, and its
  message ends by saying so. It's only given once about half of the steps are used.

**Steps**
- A call counts no more steps than its budget. How long a step takes isn't proved.
- Each pass that a search makes over the carriers, to apply limits or to choose the next one, counts a
  step for each carrier. For a refusal, it's only proved that each pass counts at least one step.
- An answer is only undecided when fewer steps are left than there are carriers.
- A large enough budget always gives a verdict, and progress.stet says how large. On a sheet with five
  limits, 21,000 steps are enough for any four carriers with one branch and two usable paths each, or
  twice that with present paths. It allows each long search ten million more for trying groups, but only
  if the antennas make four equal groups of two or more, there are at most 16 carriers, and each one's
  branches take whole groups.

That figure grows with the number of ways to place the carriers. On 32 antennas, it's out of reach
even for two carriers with many unpinned branches. So a request that fits may still be undecided, even
one where every carrier could stay. Present paths can also make a request undecided that's quickly
assigned without them.

**Errors**
- A request is an error exactly when it has 2^31 carriers or more, or a carrier has a mistake. The
  mistakes are no width, a pin to a path that doesn't exist, no branches, more pins than branches, a
  repeated pin, a present path that doesn't exist, more present paths than branches and a repeated one.
  The error names the first such carrier, and the first of those mistakes that it has.
- Compiling and fitting always end, and no call panics.

The proofs assume that memory doesn't run out. They trust Stet's libraries, such as its bit sets and
its splitting of text, and the generated C interface.

## What's only tested
Tests check the following, and no proof covers them:
- The rest of the wording of every message, and that its names and numbers are its reason's own.
- That the functions which give a sheet's product, paths and limits' names return the right ones.
- That the search needs far fewer steps than the proved figure, and that a larger budget never changes
  an assignment or a refusal into something else.
- That ten million steps decide the requests to 16 and 32 antennas that are promised a verdict above.
  tests/arrays.tests draws some that fill the antennas or the amplifiers exactly,
  or ask for just too much, with and without present paths.
- That when the carriers that don't have to move can't all stay, the request gets the very assignment
  or reasons that it would without present paths, given enough steps.
- That enough steps turn a `broad_conflict` into a `conflict`.
- That a call's work and memory follow its steps and the size of its sheet. test/work.sh measures them
  on sheets of up to 400 paths. Far larger ones cost more, as do hundreds of limits on one path
  and hundreds of branches that have a choice of paths.
- The small caller, sharing a sheet among threads, capping memory, using an answer after its sheet is
  dropped, and requests of up to 1,024 carriers.

The definitions that the proofs use could be wrong, so they're tested too. Verdicts and reasons are
compared with tests/model.tests, which tries every assignment of small random radios, with and without
antennas, branches and present paths. Sheets of up to 200 paths are compiled in many layouts, with and
without mistakes. test/hosts.sh runs the tests in hosts/c/.
