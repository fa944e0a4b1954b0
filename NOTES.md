# Notes

## Open questions about the spec
None.

## Rules that must always hold
1. Every kilogram that I tipped is in exactly one pile, dig or write-off, and still belongs to its
   load, however often it's moved, unless I cancel its tip.
2. Every pile's account balances exactly, in tested weight, untested weight and gold: tipped plus
   moved in equals moved out, milled, written off and remaining.
3. Untested ore is shown to me separately. It gets no guessed grade, and never lowers a grade as if
   it were barren.
4. A load's grade comes from the latest-issued report that I've had accepted for it, in whatever
   order they arrived, even one that arrived while its tip was cancelled.
5. A laboratory result changes the estimates of ore that contains its load, and no others. I'm told
   of each earlier dig to the mill that it changes, once, in the order that I reported them.
6. A tip goes on top of the ore that's there. A dig takes the weight that I reported, from the top,
   and only from where the loader could reach. A move lifts just what that dig would.
7. The dig or write-off that I was shown in advance is the one that I get.
8. A dig that's been recorded is never rewritten, and no move or write-off changes any period's mill
   feed.
9. A report that's refused changes nothing.
10. Sending an accepted report again changes nothing, however much later I send it. A pile, tip, dig,
    move, write-off or cancellation is called a duplicate just when exactly that report is on record.
    A cancelled tip's report stays on record, so repeating it never brings the ore back.
11. A cancelled tip leaves no ore in any pile. Every other load's ore stays in the same cells, in the
    same order and with the same grade, and no account changes in what it shows as moved in or out.
12. A tip can't be cancelled once even a kilogram of it has been milled, written off or moved to
    another pile.
13. Nothing in a journal is run from its first unreadable or unfinished line onward.

## Other rules

### Piles and tips
- A load has one grade throughout, and a pile has one density and one angle of repose.
- A load may weigh up to a million tonnes, so a pile that's already standing can be entered as one.
- The edge of a pile's grid holds ore in, as a wall would. Make the grid larger than the pile.
- A face that a loader leaves doesn't slump, however steep it is. Later loads run down it.
- Kilograms that are too few to go round are spaced evenly over the cells that tie for them, in a
  tip or a dig. A bump of one kilogram doesn't hold a load back.

### Digs and write-offs
- All of a dig goes to the mill.
- A loader always reaches the cell that it digs at, even with a reach of 0.
- The center of a cell whose width is odd is rounded down to a whole millimeter.
- A write-off leaves each cell that a dig would reach with at most height × cell width² × density
  ÷ 10⁹ kilograms, rounded down. One that finds nothing is still recorded.

### Moves
- Moved ore lands in the shape of a tip of its weight, on the ground that's left once it's lifted.
- Its cells are served by rising y, then x. With the R kilograms still to land lined up by rising
  load number, a cell that's due D stacks those at places (i + F) × R ÷ D, rounded down, for i from 0
  to D − 1. F is the fractional part of (D + N) × 0.618033989, where N is the number of the move's
  earlier cells that were also due D.

### Laboratory reports
- A load's first result or withdrawal, or one with a later time, becomes its latest, even if it
  revises nothing.
- A result for a load that was never tipped is refused, and has to be sent again after the tip.
- A grade of 0 means tested and barren. Ore that's all untested has no grade.

### Which problem is named first
- After its number, a move is checked as its dig and then as its tip, so it can't weigh more than a
  load may.
- A write-off's number, pile, point and reach are checked as a dig's are, and then its height.
- A cancellation is checked for its number, then for its load, then for ore that's been removed, and
  then for ore that's been moved to another pile.
- A laboratory report with an unknown load or a bad grade is refused before times are compared.
