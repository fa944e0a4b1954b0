# Reviews

## 2027-01-07, at 16edc6a

**No bug found.** The program follows its rules, but some of those rules could hurt a plant.

### For the owner to decide
Each was seen in the C caller, worst first.

1. **A move onto a large heap can land sorted by load number, and not blended.** That follows from
   the rule for places in NOTES.md, which gives a cell that's due one kilogram the lowest load left.
   README.md warns only of the order within a cell. Here half the bucket is barren and half is 10 g/t:

       pile 1 1 1 1000 1800 37
       pile 2 320 320 250 1800 37
       tip 1 1 0 0 10000
       tip 2 1 0 0 10000
       tip 3 2 40000 40000 20000000
       result 1 1 0
       result 2 1 10000
       move 1 1 0 0 0 20000 2 40000 40000
       excess 2 40000 25000 8000 0
       excess 2 40000 55000 8000 0

   The moved ore is 0.00 g/t on one side of the heap and 10.00 on the other, where a blend is 5. It
   adds up: after 200 such buckets on a heap of 5 g/t, 20 t scoops from the two sides preview at 1.38
   and 9.21 g/t. That's 4.14 and 5.82 on 500 mm cells, and 4.85 and 5.14 on one-meter cells.
2. **Cancelling a tip undoes real moves of its ore, without warning.** Tip load 101 on pile 1 as 900 t,
   move 20 t to pile 2, cancel it, and tip it again as 90 t. Pile 1 then has 90 t and pile 2 has none,
   though the bucket was really carried. A dig of it is `not_enough_ore`, and sending the move again
   is `duplicate_move`. It has to be entered under a new number, which README.md doesn't say.
3. **One dig near a mistaken tip makes it permanent.** Tip 90 t at (18000, 10000), and a mistaken 900 t
   at (10000, 10000). A dig of 60 t at the first, with a reach of 3,000, takes 12 t of the mistake. The
   cancellation is then `ore_already_removed`, and the right tip is `conflicting_load`. An oversized
   tip is wide and high, so digs will tend to find it. This is NOTES.md's first question.
4. **A right tip that was cancelled is dropped when it's entered again.** `tip 101 1 10000 10000 90000`,
   `cancel 1 101` and the same tip give `duplicate_load`, which README.md says that you can ignore.
   The 90 t is then on no pile. The tip is told "that load has already been tipped", and its balance
   "no such load has been tipped". This is NOTES.md's second question.
5. **A journal that's cut short within its last number is run as it stands.** `cancel 1 101`, cut to
   `cancel 1 10` with no newline, cancels load 10, and plant.c exits with 0.
6. **A withdrawal between a cancellation and its correction is refused,** as the ticket asks. Unless
   it's sent again, the corrected tip has the withdrawn grade: 810 g in my 90 t, and nothing untested.

These limits in README.md and NOTES.md are also real, and can give a wrong estimate without warning:
- A late write-off took all of a load that was tipped after its survey.
- A result that was dated far ahead shut out the load's rightly dated one.
- Of two equal pits beside a peak, one got all 10 t of a load. Behind a rib, ore stood 3.0 m high,
  though it had come round the rib's end at 1.4 m.
- Equal loads of 10 g/t and 0 g/t were moved onto one cell, whose top half then previewed as barren.
- A 20 t tip on 10 mm cells left nothing in the core at its own point.

### What I tried
- 3,000 random journals of 70 reports, with about 9,000 accepted cancellations, against a model of my
  own that follows each kilogram. They had late repeats, reused and extreme numbers, ties, and the ends
  of the ranges. Every answer agreed. The model took each tip's shape from the library, and checked
  that a move has that shape. Another 40 ran under the address sanitizer.
- README.md's C example, and running out of memory in `stockpile_TRY` at a dozen limits.
- Time: 200,000 loads, digs and results whose numbers differ only in their high bits (0.8 s), one load
  corrected 100,000 times (0.3 s), and a result that revises 38,000 digs (0.3 s with the digs). A year
  with 1,000 cancellations took 16 s and 530 MB. A million tonnes over the largest grid took 8 s and
  2.4 GB. A 90 t tip on the peak of a million-tonne heap of 100 mm cells took 0.7 s.
- I used the library from `stet build`, and didn't make a release.
