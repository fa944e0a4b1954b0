# Notes

## Open questions about the spec
- **Should untested ore get a guessed grade?** The spec says only that it's reported separately. No
  guess is made: expected gold is that of the tested ore, with the untested kilograms beside it.
- **What if a loader weighs more than the record has within its reach?** The dig is refused, and the
  refusal says how much is there. The plant can report it again with a longer reach.
- **Does all dug ore go to the mill?** It's taken to. Moving ore from one pile to another isn't
  recorded, and a tip or a dig can't be taken back.
- **Who keeps the record across a restart?** The plant, which already keeps the weighings. The
  library saves nothing, and the same calls in the same order rebuild the same record. A version
  that places ore differently rebuilds a different one, and could refuse a dig that was accepted.
- **How truly should ore run round what the loaders leave?** Slopes are measured in a straight line
  from the tipping point, and a load fills one hollow before it looks for the next. So ore that gets
  round the end of a thin rib heaps up behind it, higher than real ore could, and a load on a peak
  between two pits can all go into one. Following the ore's own paths would be truer, and would
  change how existing journals replay.
- **Can reports arrive out of order?** Each takes effect as it arrives. So a late dig takes ore that
  was tipped since, and an old result that's sent again undoes its correction or withdrawal. To do
  better, tips and results would need times.
- **Are ticket numbers ever used again?** They're taken not to be. A different load or dig with a
  used number is refused just as a repeat is, so a plant that ignores repeats would lose it.
- **Should a very fine grid be refused?** It's accepted, though a kilogram of ore stands over 5 m
  high on a cell of 10 mm, so loads spread too far and a core's heights mean little.

## Rules that must always hold
1. Every kilogram that I tipped is either still in a pile or in exactly one dig.
2. Untested ore is shown to me separately, and never lowers a grade as if it were barren.
3. A laboratory result changes the piles and digs that contain its load, and no others. I'm told of
   each earlier dig that it changes, once, in the order that I reported them.
4. A dig takes the weight that I reported, from the top, and only from where the loader could reach.
5. The dig that I was shown in advance is the dig that I get.
6. A report that's refused changes nothing, and one that I send twice isn't counted twice.
7. A tip goes on top of the ore that's there, and a dig that's been recorded is never rewritten.

## Other rules
- A load has one grade throughout, and a pile has one density and one angle of repose.
- The edge of a pile's grid holds ore in, as a wall would. Make the grid larger than the pile.
- A face that a loader leaves doesn't slump, however steep it is. Later loads run down it.
- A loader always reaches the cell that it digs at, even with a reach of 0.
- The center of a cell whose width is odd is rounded down to a whole millimeter.
- Kilograms that are too few to go round are spaced evenly over the cells that tie for them, in a
  tip or a dig. A bump of one kilogram doesn't hold a load back.
- Tips and digs take effect in the order that they're reported. A dig's time only decides which
  period's mill feed it's in, and a period includes its start and not its end.
- A later result for a load replaces the earlier one. The same result again revises nothing.
- A result for a load that hasn't been tipped is refused, and has to be sent again after the tip.
- A grade of 0 means tested and barren. Ore that's all untested has no grade.
- A load may weigh up to a million tonnes, so a pile that's already standing can be entered as one.
