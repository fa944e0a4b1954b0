# Notes

## Open questions about the spec
None.

## Rules that must always hold
1. Every kilogram that I tipped is either still in a pile or in exactly one dig.
2. Untested ore is shown to me separately, and never lowers a grade as if it were barren.
3. A laboratory result changes the piles and digs that contain its load, and no others. I'm told of
   each earlier dig that it changes, once, in the order that I reported them.
4. A dig takes the weight that I reported, from the top, and only from where the loader could reach.
5. The dig that I was shown in advance is the dig that I get.
6. A report that's refused changes nothing, and one that I send twice isn't counted twice.
7. A tip goes on top of the ore that's there, and a dig that's been recorded is never rewritten.
8. A load's grade comes from the latest-issued report that I've had accepted for it, in whatever
   order they arrived.
9. Sending an accepted report again changes nothing, however much later I send it.
10. A pile, tip or dig is called a duplicate only if exactly that report is already on record.

## Other rules
- A load has one grade throughout, and a pile has one density and one angle of repose.
- The edge of a pile's grid holds ore in, as a wall would. Make the grid larger than the pile.
- A face that a loader leaves doesn't slump, however steep it is. Later loads run down it.
- A loader always reaches the cell that it digs at, even with a reach of 0.
- The center of a cell whose width is odd is rounded down to a whole millimeter.
- Kilograms that are too few to go round are spaced evenly over the cells that tie for them, in a
  tip or a dig. A bump of one kilogram doesn't hold a load back.
- Tips and digs take effect in the order that they arrive, so a late dig takes ore that was tipped
  since. A dig's time only decides which period's mill feed it's in, and a period includes its start
  and not its end.
- A dig that weighs more than the ore in its reach is refused, and the refusal says how much is
  there. The plant can report it again with a longer reach.
- All dug ore goes to the mill. Moving ore from one pile to another isn't recorded, and a tip or a
  dig can't be taken back.
- A load's first result or withdrawal, or one with a later time, becomes its latest, even if it
  revises nothing. An unknown load or a bad grade is refused before times are compared.
- A result for a load that hasn't been tipped is refused, and has to be sent again after the tip.
- Untested ore gets no guessed grade. Expected gold is that of the tested ore alone.
- A grade of 0 means tested and barren. Ore that's all untested has no grade.
- A load may weigh up to a million tonnes, so a pile that's already standing can be entered as one.
- The plant keeps the journal, and the same calls in the same order rebuild the same record. A
  version that places ore differently rebuilds a different one, and could refuse a dig that was
  accepted.
- A very fine grid is accepted, though a kilogram of ore stands over 5 m high on a cell of 10 mm, so
  loads spread too far and a core's heights mean little.
