# Reviews

## 2027-01-08, of db8478e
One bug was found, in how many steps a verdict takes. No assignment or refusal was wrong.

All of this ran on the release build, from C:
- 20,000 small random radios and requests, with pins, present paths, odd widths and numbers near 2^32,
  against a new brute-force model. Verdicts, conflicts and "(moved)" all matched, and a tiny budget
  never changed a verdict except to undecided.
- About 20,000 requests to 8, 16 and 32 antennas: built from a known assignment, one branch or one
  milliwatt over, or added to a working radio and compared with and without present paths.
- Odd sheets (doubled, cut short, odd spaces and line breaks, keywords as names), odd arguments, wild
  pins, 256 antennas and 30,000 carriers. Nothing crashed.

The cases below use this sheet, which is the radio of TICKET.md's case 7:

    { echo product Array; for n in $(seq 32); do
      echo "path L$n 1805000 to 1880000 kHz"
      echo "path M$n 2110000 to 2170000 kHz"
      echo "path H$n 2620000 to 2690000 kHz"
      echo "amplifier PA$n 80000 mW on L$n M$n H$n"
      echo "antenna A$n 0 kHz on L$n M$n H$n"
    done; } > array.sheet

### Bug: a request that NOTES.md promises a verdict for is undecided
**Input:** twelve carriers, which take all 32 antennas at each of three frequencies.

    dist/plan array.sheet 10000000 \
      1835000,20000,15000x8 1835000,20000,25000x8 1835000,20000,10000x8 1835000,20000,25000x8 \
      2120000,20000,35000x8 2120000,20000,40000x8 2120000,20000,65000x8 2120000,20000,25000x8 \
      2650000,20000,30000x8 2650000,20000,15000x8 2650000,20000,5000x8 2650000,20000,30000x8

**The right answer** is assigned. NOTES.md says that on 16 or 32 alike antennas, "ten million steps
give a verdict on a request whose carriers take every antenna at each of a few frequencies, even if
that fills each amplifier exactly". Each column above adds up to 80000 mW, so it fits on eight antennas
of its own. Pinned that way, the request is assigned at once.

**The program** prints `Array: undecided, as the steps ran out`, and does so with 100 million steps too.
A billion assign it, in 50 s. With the carriers in reverse order, it's assigned in 0.02 s.

It isn't rare when carriers at one frequency differ in power. Of 7,200 requests built like this, on 16
or 32 antennas with two to four frequencies, 987 were undecided. On 32 antennas with three frequencies
and powers in whole tens of watts, that was 26 of 200 with four branches to a carrier, and 116 of 200
with two.

### For the owner to decide
The documents allow the first five of these, but each could hurt a user.

1. **Present paths can turn an easy assignment into undecided, even on a large budget.** NOTES.md's
   open question speaks only of a tight one. This is undecided with ten million steps, and with a
   billion (65 s). Without its `@` arguments, it's assigned within 100,000.

       dist/plan array.sheet 10000000 2120000,20000,20000x4 '@M1 M2 M3 M4' \
         2140000,20000,30000x8 '@M1 M2 M3 M4 M5 M6 M7 M8' \
         2630000,20000,10000x8 '@H1 H2 H3 H4 H5 H6 H7 H8' \
         2630000,20000,10000x8 '@H9 H10 H11 H12 H13 H14 H15 H16' \
         2650000,20000,40000x8 2120000,20000,40000x16 1855000,20000,30000x16 2140000,20000,20000x16

   They can't all stay, since that leaves room for at most 52 of the 56 new branches. So TICKET.md asks
   for the verdict without present paths. This happened in 4 of 2,500 random additions to 32 antennas.
2. **One retuned carrier can drop the calls of all the others.** On the Egret sample,
   `1815000,20000,20000 @B3 2120000,10000,10000 @B1 2160000,10000,1000 @A3` moves all three carriers,
   though only the third has to move. Without the `@A3`, the other two stay.
3. **A request can be undecided without being nearly full.** On array.sheet,
   `1815000,20000,50000x16 2140000,20000,40000x17` is undecided after 100 million steps (17 s). It
   asks for 58% of the power, and plainly needs 33 amplifiers. About 1 in 100 random additions to a
   working radio of 16 or 32 antennas was undecided at ten million steps, with present paths or without.
4. **A sheet that's cut short can give a false "assigned".** Without its last four bytes, the Egret
   sample still compiles. It then puts both of `2140000,20000,1000x2 2140000,20000,1000` on B1, at one
   frequency, where the whole sheet refuses them.
5. **An overloaded limit can understate what it needs, since its count ignores antennas.** Take the
   sheet of TICKET.md's case 5, with `amplifier PA 10 mW on R`. For `20,2,11,R 50,2,30x2`, the one
   reason is that PA "would need 11 mW for carrier 1". Carrier 2 has to use R too, so it takes 41 mW.
6. **README.md's C example of a pin doesn't check `is_some`.** Copied with a misspelled path name, it
   pins the carrier to the sheet's first path, and the request is assigned with no error.

## 2027-01-08, a second review, of c45f1b5
Two bugs were found. One leaves a request undecided that's promised a refusal, and the other is a small
one in the order of errors. No assignment or refusal was seen to be wrong.

This looked where the review above didn't, on the release build, from C:
- 7,600 requests to 4 to 32 antennas, most with spans or slots, either random or built from a known
  assignment. None that was built to fit was refused, and all on 4 or 8 antennas were decided.
- NOTES.md's promises for 16 and 32 antennas, on twelve kinds of sheet. They have gaps, shuffled lines,
  two paths to a band, overlapping ranges, shared supplies and the like. Only the one below failed.
- 6,000 small requests, each under up to 39 budgets. A larger budget never changed an assignment or a
  finished reason. Each message named its reason's own carriers and limits.
- Four threads on one sheet while memory caps stop their calls, answers that outlive their sheet, and an
  answer's lists passed back as pins and present paths. Valgrind saw no leak, bad access or race.
- README.md's commands and its C program, which all print what it shows.

### Bug 1: a request for more power than the radio has is undecided
**Input:** each of 32 alike antennas has two amplifiers of 40 W, and a cap on its upper band. The
request doesn't use that band.

    { echo product Twin; for n in $(seq 32); do
      echo "path L$n 1805000 to 1880000 kHz"
      echo "path M$n 2110000 to 2170000 kHz"
      echo "path X$n 1805000 to 1880000 kHz"
      echo "amplifier PA$n 40000 mW on L$n M$n"
      echo "amplifier PB$n 40000 mW on X$n"
      echo "amplifier cap$n 30000 mW on M$n"
      echo "antenna A$n 0 kHz on L$n M$n X$n"
    done; } > twin.sheet
    dist/plan twin.sheet 10000000 1815000,20000,40000x32 1835000,20000,40000x32 1855000,20000,20000x16

**The right answer** is refused. The request wants 2,880 W, and the radio has 2,560 W. NOTES.md says that
on 16 or 32 alike antennas, ten million steps refuse one that wants "more power in all than there is".

**The program** prints `Twin: undecided, as the steps ran out`, and does so with 100 million steps too.
A billion refuse it, in about three minutes. Without the `cap` lines, a thousand steps refuse it.

Of 100 random requests for too much power, 40 were undecided on this sheet, and 34 on 16 antennas.
Without the `cap` lines, none was.

### Bug 2: the small caller reports an unknown pin ahead of earlier mistakes
**Input:**

    dist/plan sheets/egret.sheet 1000 1815000,0,1 1815000,20000,1,Z

**The right answer** is `1815000,0,1: the width can't be 0`. NOTES.md says that a request's error names
its first malformed carrier, and that a zero width comes before an unknown pin. The caller does answer
that way if the unknown name is a present path, as in `1815000,0,1 1815000,20000,1 @Z`.

**The program** prints `1815000,20000,1,Z: the sheet has no such path`. It also reports the pin for the
one carrier `1815000,0,1,Z`. The mistake that it names is real, so the harm is small.

### For the owner to decide
The documents allow these, but each could hurt a user. array.sheet is the one in the review above, and
`$THREE` is `2630000,20000,60000x8 2670000,20000,30000x16 1835000,20000,60000x16`. That needs 40
amplifiers, since no two of its branches can share one.

1. **On large radios, a refusal often blames limits that play no part.** With ten million steps,
   `$THREE` on array.sheet is refused for 31 amplifiers and 29 antennas, though it's refused just as well
   on a sheet with no antennas. That's a `broad_conflict`, but its message reads like any conflict's, so
   the small caller's user can't tell. Of random refusals on that sheet, 21 of 48 were broad. On eight
   such antennas, 9 of 49 were.
2. **A generous budget makes a quick refusal slow.** `$THREE` is refused within 10,000 steps, in 2 ms.
   With a billion, the refusal takes over two minutes, and still names 27 antennas. A caller can't allow
   many steps for the verdict and few for its reasons.
3. **Adding a carrier can turn a quick refusal into undecided.** `$THREE 2140000,5000,1` adds one
   milliwatt in another band, and is undecided after 100 million steps.
4. **Spans can leave a two-carrier request undecided on an idle radio.** Add `span F$n 40000 kHz on L$n`
   for each antenna of array.sheet. `1815000,20000,1x16 1865000,20000,1x17` then plainly needs 33 paths,
   and is undecided after 100 million steps. Of random requests to 32 antennas, 16 of 250 were undecided
   at ten million with such a span on every path, and 1 of 250 without.
5. **The heap in README.md's example of a memory cap works only once.** After `carrierfit_free_heap`, the
   next `carrierfit_TRY` on it gives `carrierfit_HEAP_LOST` without making the call. README.md doesn't say
   so, and a tool that keeps one heap for all its requests gets only its first answer.
