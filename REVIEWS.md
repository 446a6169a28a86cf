# Reviews

## 2027-01-08, of db8478e
One bug was found, in how many steps a verdict takes. No assignment or refusal was wrong.

All of this ran on the release build, from C:
- 20,000 small random radios and requests, with pins, present paths, odd widths and numbers near 2^32,
  against a new brute-force model. Verdicts, conflicts and "(moved)" all matched, and a tiny budget
  never changed a verdict except to undecided.
- About 20,000 requests to 8, 16 and 32 antennas: built from a known assignment, one branch or one
  milliwatt over, or added to a working radio and compared with and without present paths.
- Odd sheets (doubled, cut short, odd spaces and line breaks, keywords as names), odd arguments, wild
  pins, 256 antennas and 30,000 carriers. Nothing crashed.

The cases below use this sheet, which is the radio of TICKET.md's case 7:

    { echo product Array; for n in $(seq 32); do
      echo "path L$n 1805000 to 1880000 kHz"
      echo "path M$n 2110000 to 2170000 kHz"
      echo "path H$n 2620000 to 2690000 kHz"
      echo "amplifier PA$n 80000 mW on L$n M$n H$n"
      echo "antenna A$n 0 kHz on L$n M$n H$n"
    done; } > array.sheet

### Bug: a request that NOTES.md promises a verdict for is undecided
**Input:** twelve carriers, which take all 32 antennas at each of three frequencies.

    dist/plan array.sheet 10000000 \
      1835000,20000,15000x8 1835000,20000,25000x8 1835000,20000,10000x8 1835000,20000,25000x8 \
      2120000,20000,35000x8 2120000,20000,40000x8 2120000,20000,65000x8 2120000,20000,25000x8 \
      2650000,20000,30000x8 2650000,20000,15000x8 2650000,20000,5000x8 2650000,20000,30000x8

**The right answer** is assigned. NOTES.md says that on 16 or 32 alike antennas, "ten million steps
give a verdict on a request whose carriers take every antenna at each of a few frequencies, even if
that fills each amplifier exactly". Each column above adds up to 80000 mW, so it fits on eight antennas
of its own. Pinned that way, the request is assigned at once.

**The program** prints `Array: undecided, as the steps ran out`, and does so with 100 million steps too.
A billion assign it, in 50 s. With the carriers in reverse order, it's assigned in 0.02 s.

It isn't rare when carriers at one frequency differ in power. Of 7,200 requests built like this, on 16
or 32 antennas with two to four frequencies, 987 were undecided. On 32 antennas with three frequencies
and powers in whole tens of watts, that was 26 of 200 with four branches to a carrier, and 116 of 200
with two.

### For the owner to decide
The documents allow the first five of these, but each could hurt a user.

1. **Present paths can turn an easy assignment into undecided, even on a large budget.** NOTES.md's
   open question speaks only of a tight one. This is undecided with ten million steps, and with a
   billion (65 s). Without its `@` arguments, it's assigned within 100,000.

       dist/plan array.sheet 10000000 2120000,20000,20000x4 '@M1 M2 M3 M4' \
         2140000,20000,30000x8 '@M1 M2 M3 M4 M5 M6 M7 M8' \
         2630000,20000,10000x8 '@H1 H2 H3 H4 H5 H6 H7 H8' \
         2630000,20000,10000x8 '@H9 H10 H11 H12 H13 H14 H15 H16' \
         2650000,20000,40000x8 2120000,20000,40000x16 1855000,20000,30000x16 2140000,20000,20000x16

   They can't all stay, since that leaves room for at most 52 of the 56 new branches. So TICKET.md asks
   for the verdict without present paths. This happened in 4 of 2,500 random additions to 32 antennas.
2. **One retuned carrier can drop the calls of all the others.** On the Egret sample,
   `1815000,20000,20000 @B3 2120000,10000,10000 @B1 2160000,10000,1000 @A3` moves all three carriers,
   though only the third has to move. Without the `@A3`, the other two stay.
3. **A request can be undecided without being nearly full.** On array.sheet,
   `1815000,20000,50000x16 2140000,20000,40000x17` is undecided after 100 million steps (17 s). It
   asks for 58% of the power, and plainly needs 33 amplifiers. About 1 in 100 random additions to a
   working radio of 16 or 32 antennas was undecided at ten million steps, with present paths or without.
4. **A sheet that's cut short can give a false "assigned".** Without its last four bytes, the Egret
   sample still compiles. It then puts both of `2140000,20000,1000x2 2140000,20000,1000` on B1, at one
   frequency, where the whole sheet refuses them.
5. **An overloaded limit can understate what it needs, since its count ignores antennas.** Take the
   sheet of TICKET.md's case 5, with `amplifier PA 10 mW on R`. For `20,2,11,R 50,2,30x2`, the one
   reason is that PA "would need 11 mW for carrier 1". Carrier 2 has to use R too, so it takes 41 mW.
6. **README.md's C example of a pin doesn't check `is_some`.** Copied with a misspelled path name, it
   pins the carrier to the sheet's first path, and the request is assigned with no error.
