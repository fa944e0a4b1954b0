# Reviews

## 2027-01-07, at 16edc6a

**No bug found.** The program follows its rules, but some of those rules could hurt a plant.

### For the owner to decide
Each was seen in the C caller, worst first.

1. **A move onto a large heap can land sorted by load number, and not blended.** That follows from
   the rule for places in NOTES.md, which gives a cell that's due one kilogram the lowest load left.
   README.md warns only of the order within a cell. Here half the bucket is barren and half is 10 g/t:

       pile 1 1 1 1000 1800 37
       pile 2 320 320 250 1800 37
       tip 1 1 0 0 10000
       tip 2 1 0 0 10000
       tip 3 2 40000 40000 20000000
       result 1 1 0
       result 2 1 10000
       move 1 1 0 0 0 20000 2 40000 40000
       excess 2 40000 25000 8000 0
       excess 2 40000 55000 8000 0

   The moved ore is 0.00 g/t on one side of the heap and 10.00 on the other, where a blend is 5. It
   adds up: after 200 such buckets on a heap of 5 g/t, 20 t scoops from the two sides preview at 1.38
   and 9.21 g/t. That's 4.14 and 5.82 on 500 mm cells, and 4.85 and 5.14 on one-meter cells.
2. **Cancelling a tip undoes real moves of its ore, without warning.** Tip load 101 on pile 1 as 900 t,
   move 20 t to pile 2, cancel it, and tip it again as 90 t. Pile 1 then has 90 t and pile 2 has none,
   though the bucket was really carried. A dig of it is `not_enough_ore`, and sending the move again
   is `duplicate_move`. It has to be entered under a new number, which README.md doesn't say.
3. **One dig near a mistaken tip makes it permanent.** Tip 90 t at (18000, 10000), and a mistaken 900 t
   at (10000, 10000). A dig of 60 t at the first, with a reach of 3,000, takes 12 t of the mistake. The
   cancellation is then `ore_already_removed`, and the right tip is `conflicting_load`. An oversized
   tip is wide and high, so digs will tend to find it. This is NOTES.md's first question.
4. **A right tip that was cancelled is dropped when it's entered again.** `tip 101 1 10000 10000 90000`,
   `cancel 1 101` and the same tip give `duplicate_load`, which README.md says that you can ignore.
   The 90 t is then on no pile. The tip is told "that load has already been tipped", and its balance
   "no such load has been tipped". This is NOTES.md's second question.
5. **A journal that's cut short within its last number is run as it stands.** `cancel 1 101`, cut to
   `cancel 1 10` with no newline, cancels load 10, and plant.c exits with 0.
6. **A withdrawal between a cancellation and its correction is refused,** as the ticket asks. Unless
   it's sent again, the corrected tip has the withdrawn grade: 810 g in my 90 t, and nothing untested.

These limits in README.md and NOTES.md are also real, and can give a wrong estimate without warning:
- A late write-off took all of a load that was tipped after its survey.
- A result that was dated far ahead shut out the load's rightly dated one.
- Of two equal pits beside a peak, one got all 10 t of a load. Behind a rib, ore stood 3.0 m high,
  though it had come round the rib's end at 1.4 m.
- Equal loads of 10 g/t and 0 g/t were moved onto one cell, whose top half then previewed as barren.
- A 20 t tip on 10 mm cells left nothing in the core at its own point.

### What I tried
- 3,000 random journals of 70 reports, with about 9,000 accepted cancellations, against a model of my
  own that follows each kilogram. They had late repeats, reused and extreme numbers, ties, and the ends
  of the ranges. Every answer agreed. The model took each tip's shape from the library, and checked
  that a move has that shape. Another 40 ran under the address sanitizer.
- README.md's C example, and running out of memory in `stockpile_TRY` at a dozen limits.
- Time: 200,000 loads, digs and results whose numbers differ only in their high bits (0.8 s), one load
  corrected 100,000 times (0.3 s), and a result that revises 38,000 digs (0.3 s with the digs). A year
  with 1,000 cancellations took 16 s and 530 MB. A million tonnes over the largest grid took 8 s and
  2.4 GB. A 90 t tip on the peak of a million-tonne heap of 100 mm cells took 0.7 s.
- I used the library from `stet build`, and didn't make a release.

## 2027-01-08, at 3b628a2

**One bug, of speed.** I found no answer that breaks a rule, no lost ore and no panic.

### Bug: late results take minutes, where seconds would do
Two piles are each built at one spot for five days, and dug for the next five. The grids, tonnage,
buckets and the laboratory's five days are those of README.md's year. This is 60 days of it:

    awk -v days=60 -v lag=5 'BEGIN {
      for (p = 0; p < 2; p++) print "pile", p, 150, 80, 1000, 1800, 37
      for (i = 0; i < days * 274; i++) {
        day = int(i / 274); p = int(day / 5) % 2
        print "tip", i, p, 75000, 40000, 150000
        if (day >= lag) print "result", i - lag * 274, day, 2000
        for (n = i * 10; day >= 5 && n < i * 10 + 10; n++)
          print "dig", n, day, 1 - p, 25000 + n * 618 % 997 * 100, n * 331 % 797 * 100, 2000, 20000
      }
    }' > late.journal
    time dist/plant < late.journal > /dev/null

- **What it did:** it took 192 s, or 176 s in a caller that prints no revisions. With `lag=0`, the same
  tips and digs take 22 s. So 15,070 results cost about 150 s, for 25 million revisions. The 108,099
  accepted digs have about 350 loads each. The other digs find too little ore, and are refused.
- **What's right:** the results should add a few seconds at most. On a similar plant, the library took
  142 s for 24 million revisions, and my caller worked out the same ones, byte for byte, in 0.23 s,
  from what it had kept of each dig's answer and origins.
- **Why it matters:** no one call is slow, but every restart replays the whole journal, and late
  results are what the library is for. At this rate, a year's results take a quarter of an hour.

### For the owner to decide
These follow today's rules, and are besides the last review's six. Each was seen in plant.c, worst first.

1. **That plant would need about 26 GB for a year,** where README.md's largest year has 2.4 GB. I
   measured 2.1, 4.3 and 8.7 GB at 30, 60 and 120 days, though the stock doesn't grow. README.md puts
   memory down to the layers, but 60 days take just 0.5 GB if each heap is written off and not dug.
   Running out aborts the plant's program, the replay needs as much again, and old digs can't be dropped.
2. **A mistaken tip displaces the loads that follow it, even once it's cancelled.** The ticket asks that
   nothing spreads again, but README.md doesn't warn of this:

       pile 1 40 20 1000 1800 37
       tip 9 1 14000 10000 900000
       tip 2 1 16000 10000 90000
       cancel 1 9
       dig 1 1 1 16000 10000 2000 20000

   The dig, at load 2's own point, is refused with 8,571 kg in reach. Without the mistake there's 43,777.
3. **One dug hole draws in a whole load from the peak.** README.md warns only of a peak between two pits.

       pile 1 80 80 1000 1800 37
       tip 1 1 40000 40000 20000000
       result 1 1 1000
       dig 1 1 1 60000 40000 3000 100000
       tip 2 1 40000 40000 90000
       result 2 1 10000
       preview 1 60000 40000 3000 20000

   All 90 t lands in the 6 m hole, 20 m away, which spans a twentieth of the way round the heap. The
   scoop previews at 10.00 g/t, against 1.31 with no hole.
4. **On a large heap, a few centimeters decide where a load goes.** Make that second tip at x = 39950,
   and none of it is in the hole. With no hole, a tip on the peak puts 24 t on each of two opposite
   flanks, and one 100 mm off puts 64 t and nothing. A truck's position is unlikely to be that exact.
5. **A mistyped dig or pile is permanent,** as only tips can be cancelled. An 18 t dig of 5 g/t, keyed as
   180 t, leaves 900 g in mill feed for 90, and the next real dig is `not_enough_ore`. A density keyed
   as 2, in tonnes, is accepted, so one truck stands 66 m high. The right plan is then
   `conflicting_pile`, even once the pile is empty again.
6. **plant.c goes on after a line that it can't read.** With a tip's weight written as `90,000`, the next
   dig was booked to the barren load beneath. It does name the line, and exits with 1 at the end.

### What I tried
- Shapes, which the last review took from the library. In 2,000 random journals, with 31,000 tips and
  moves among digs and write-offs, every cell's weight agreed with a model of my own after each report.
  Grids were up to 16 by 16, with cells of 1 mm to 100 m, and the ends of the densities and angles.
- A release, made by README.md's commands and used for everything here. Its header says "not proved" of
  just the three claims that README.md names.
- The four journals under valgrind and the undefined-behavior sanitizer, and from callers built as C99,
  statically, with `-flto` and with `-Ofast`. They had no leak, and gave the expected answers.
- 2,000 yards, four at a time, each made on one thread, changed on a second and freed on a third. They
  were made under all four rounding modes, with floating-point traps on. All agreed, in steady memory.
- Mill feed for each hour of a year of 720,000 digs, which took 21 s, or 2.4 ms a call.
