# stockpile

A three-dimensional record of the truckloads tipped onto ore piles, as a library for a C program.
You tell it where each load was tipped and where the loaders dug. It tells you the gold in a pile, a
proposed dig or a shift's mill feed, and revises those as the laboratory's results arrive. It also
accounts for ore that's moved between piles, or written off after a survey, and lets you cancel a
tip that was entered by mistake.

Each pile is a grid of columns, and each column is a stack of layers from different loads. A load
spreads at the ore's angle of repose, and a dig takes from the highest columns in its reach.

## Try it

    stet release stockpile.stet --lib c -o dist/c
    cc -O2 -iquote dist/c hosts/c/plant.c dist/c/libstockpile.a -pthread -lm -o dist/plant
    dist/plant < hosts/c/week.journal

[plant.c](hosts/c/plant.c) is a small caller, which runs a journal of
[a few days at a plant](hosts/c/week.journal) and prints [these answers](hosts/c/week.expected).
[Another journal](hosts/c/blending.journal) shows a move, a write-off and the piles' accounts.

At the first line that it can't read, plant.c names that line, runs nothing more and exits with 1. A
last line with no newline is unreadable, whatever it says. A refused report doesn't stop it.

## Call it

Build this as you did plant.c. It prints `1 dig revised: 75.6 g of gold, 0 kg untested`.

```c
#include "stockpile.h"
#include <stdio.h>

static int refuse(const stockpile_Problem *problem) {
  stockpile_Text message = stockpile_Problem_message(problem);
  fprintf(stderr, "%.*s\n", (int)message.size, message.data);
  stockpile_drop_Text(&message);
  return 1;
}

static int run(stockpile_Yard *yard) {
  stockpile_PileSpec plan = {
      .cells_x = 40, .cells_y = 20, .cell_mm = 1000, .kg_per_m3 = 1800, .repose_degrees = 37};
  stockpile_NothingOrProblem done = stockpile_Yard_add_pile(yard, 1, &plan);
  if (done.kind != stockpile_NothingOrProblem_ok) return refuse(&done.failed);

  stockpile_Point at = {.x_mm = 10000, .y_mm = 10000};
  done = stockpile_Yard_record_tip(yard, &(stockpile_Tip){.load = 101, .pile = 1, .at = at, .kg = 90000});
  if (done.kind != stockpile_NothingOrProblem_ok) return refuse(&done.failed);

  // Dig 1, at hour 32, comes before the load is tested.
  stockpile_Scoop scoop = {.pile = 1, .at = at, .reach_mm = 2000, .kg = 18000};
  stockpile_EstimateOrProblem dug = stockpile_Yard_record_dig(yard, 1, 32, &scoop);
  if (dug.kind != stockpile_EstimateOrProblem_ok) return refuse(&dug.failed);

  // At hour 80, the laboratory reports 4.2 g/t.
  stockpile_RevisionListOrProblem revised = stockpile_Yard_record_result(yard, 101, 80, 4200);
  if (revised.kind != stockpile_RevisionListOrProblem_ok) return refuse(&revised.failed);

  stockpile_Estimate feed = stockpile_Yard_mill_feed(yard, 24, 48);
  printf("%zu dig revised: %.1f g of gold, %lld kg untested\n", revised.ok.size,
         stockpile_Estimate_gold_grams(&feed), (long long)feed.untested_kg);
  stockpile_drop_RevisionList(&revised.ok);
  return 0;
}

int main(void) {
  stockpile_Yard yard;
  stockpile_Yard_new(&yard);
  int status = run(&yard);
  stockpile_drop_Yard(&yard);
  return status;
}
```

| `stockpile_Yard_…` | What it does |
|-|-|
| `add_pile` | Adds an empty pile, with its grid, density and angle of repose |
| `record_tip` | Spreads a weighed load over a pile |
| `cancel_tip` | Takes a mistaken tip out of its pile and account, and estimates its ore |
| `preview_dig` | Estimates a proposed dig, and changes nothing |
| `record_dig` | Takes a weighed dig to the mill, and estimates it |
| `record_move` | Lifts what a dig would, lands it blended on the same pile or another, and estimates it |
| `preview_write_off`, `record_write_off` | Estimates the ore above a surveyed height, or writes it off |
| `record_result`, `withdraw_result` | Sets or clears a load's grade, and lists the earlier digs that this revises |
| `pile_estimate`, `dig_estimate`, `mill_feed` | Estimates a pile, an earlier dig, or the digs of a period |
| `losses` | Estimates the write-offs of a period |
| `pile_account` | Estimates a pile's ore for its whole life: tipped, moved in, moved out, milled, written off and remaining |
| `load_balance` | Says how much of a load remains in all piles, and how much was removed: milled or written off |
| `dig_origins`, `pile_loads`, `core` | Lists the loads in a dig or a pile, or the layers under a point |

- **Units** are whole kilograms, millimeters from the pile's corner, and parts per billion. You choose
  the numbers of piles, loads, digs, moves, write-offs and cancellations, and the unit of time.
- **Make cells at least 100 mm wide.** A column holds whole kilograms, which are too coarse to give
  a finer grid its shape.
- **Spreading has two limits,** both beside dug faces. Slopes are measured in a straight line from
  the tipping point, so ore that gets round the end of a thin rib heaps up behind it, higher than
  real ore could. And a load fills one hollow before it looks for the next, so a load on a peak
  between two pits can all go into one.
- **A blend is only as even as whole kilograms allow.** Each cell gets its share of what's still to
  land, to within a kilogram of each load, so a cell that gets one kilogram gets just one load. That
  evens out over an area, but can leave a load a few kilograms out for each row of cells. So trust a
  thin landing's grade only over hundreds of cells. With half of a bucket barren and half at 10 g/t,
  and a kilogram on each 250 mm cell, the moved ore is 2.7 to 7.5 g/t within a reach of 1 m, and 4.2
  to 5.9 within 2 m. A load with only tens of kilograms in the bucket can still favor one side.
- **Moved ore's order within a cell is only a convention.** Real ore lands mixed, but each cell's
  share is stacked with the lowest load number at the bottom. So a dig or a write-off that takes
  only part of that share gets the higher numbers first.
- **A survey can't add ore.** If it finds more than is on record, those cells stay as they are.
- **An estimate** has `tested_kg`, `untested_kg` and the exact gold in the tested part. Read that with
  `stockpile_Estimate_gold_grams` or `stockpile_Estimate_grams_per_tonne`.
- **Send a report again** if you aren't sure that it arrived. A used number is refused before
  anything else is checked. It's `duplicate_pile`, `duplicate_load`, `duplicate_dig`,
  `duplicate_move`, `duplicate_write_off` or `duplicate_cancellation` if the report is exactly one
  that was accepted, and you can ignore that. Otherwise it's the matching `conflicting_` problem.
  That report isn't on record, so have someone look at it.
- **A result or a withdrawal has the time at which the laboratory issued it,** which is compared only
  with that load's latest. An earlier one is refused as `outdated_result`. With the same time, a
  repeat is accepted and revises nothing, and anything else is `conflicting_result`.
- **A report that's dated too late can only be corrected by a later one.** Until then the load's
  rightly dated reports are all refused, so check a time before you send it.
- **A bad number** gets a `Problem` back. dist/c/stockpile.h documents each call and its limits.
- **Free** each list and message that you're given. Several threads may read a yard at once, but
  nothing else may use it while a call changes it.
- **Running out of memory** aborts the process. To survive it, make every call in `stockpile_TRY`
  with one heap, from `stockpile_Yard_new` on. The yard is still lost, so replay into a new one.
- **Nothing is saved.** After a restart, replay your journal in the same order. Keep every accepted
  report in it, even a result that revised nothing, or a tip that was cancelled.

## Correct a tip

Cancel it, under a number of the cancellation's own, and enter the right tip with the same load
number. Here a 90 t truck for pile 2 was keyed in as 900 t on pile 1:

    tip 101 1 10000 10000 900000
    cancel 1 101
    tip 101 2 10000 10000 90000

In C, the middle line is `stockpile_Yard_cancel_tip(yard, 1, 101)`, which answers with the estimate
of the ore that it takes off the record. [correction.journal](hosts/c/correction.journal) is a whole
example, with [these answers](hosts/c/correction.expected).

- **The load's layers go,** wherever on its pile they've been moved, and the ore above them sinks
  within its own cell. No account counts the load as tipped, and it's neither mill feed nor a loss.
- **The corrected tip lands on top,** with the load's latest laboratory report. A result or a
  withdrawal that arrives in between is accepted as usual, and revises nothing. But until then the
  load is `unknown_load` to a balance or another cancellation.
- **Cancel before any of the load leaves its pile.** Once some is milled or written off, it's refused
  as `ore_already_removed`. Otherwise, once some has been moved to another pile, it's refused as
  `ore_already_moved`, even if that ore has come back.
- **The corrected tip has to differ from each cancelled one.** An exact repeat is `duplicate_load`
  and adds no ore, so sending the mistake again does no harm. If you cancelled a tip that was right,
  enter it again a millimeter away.

## Time and memory

[slow/years.sh](slow/years.sh) measures these, on piles of 150 by 80 one-meter cells. A year has
100,000 loads and 720,000 scattered digs of 20 t, each previewed first.

| The plant | Time | Memory |
|-|-|-|
| A year with tips all over four piles, and no moves | 20 s | 550 MB |
| That year, with a quarter of the ore moved in 180,000 buckets to all over a blending pile | 40 s | 1.3 GB |
| That year, with as many buckets moved among the four piles, so some ore is moved many times | 55 s | 2.4 GB |
| The first year, with 1,000 mistaken tips that are cancelled at once | 20 s | 550 MB |
| Just 60 days with each pile's tips at one spot, and no moves | 55 s | 1.5 GB |

[slow/late_results.sh](slow/late_results.sh) measures a heavier plant, with as many loads a day. Each
of its two piles is built at one spot for five days and dug for the next five, so a dig holds about
350 loads. Its 30 days are test/c/many_loads_per_dig.c, run with `30 5`.

| That plant | Time | Memory |
|-|-|-|
| 30 days, with results five days late | 18 s | 2.2 GB |
| 60 days, with results five days late | 40 s | 4.4 GB |
| 60 days, with results on time | 34 s | 4.3 GB |

**Memory keeps growing with the digs, though the stock doesn't.** Every dig keeps its loads for good,
so that a result can revise it. At that plant's rate, a year would need about 26 GB. A replay after a
restart takes the same time and memory again.

None of these is an upper bound, since memory also grows with the layers. A tip or a move onto a
heap's peak leaves a layer on all of it. A move can leave a layer of each of its loads on every cell
that it covers, and its time goes by its loads times those cells. One move of 9,000 t from 100 loads
onto 100 mm cells takes under a second and 240 MB. One of a million tonnes from 10,000 loads onto
one-meter cells takes 12 s and 5.5 GB.

A cancellation looks through every layer of its load's pile. That takes about 30 ms
with 1,000 loads tipped at one spot, 0.1 s on the largest grid, and a few seconds after a move of a
million tonnes within the pile.

## What's proved

These hold for every call that returns. They're proved of the Stet source, so they rely on the
compiler, and on a caller that keeps the header's rules. **Where on a pile ore lands is only tested,**
for both tips and moves, and the gold in a scoop depends on that.

**Weights and gold**
- Every load's kilograms are exactly divided between the piles' layers, the digs and the write-offs,
  however often they're moved, and `load_balance` reports that division.
- Every pile's account balances exactly, in tested weight, untested weight and gold. Its tipped,
  milled and written-off ore is just that of the pile's own uncancelled tips, digs and write-offs.
- No move, write-off or cancellation changes any period's mill feed.
- An estimate's untested weight is exactly the ore that has no result, and its gold is exactly each
  tested load's kilograms times its grade. That covers piles, accounts, digs, moves, write-offs, mill
  feed and losses. Untested ore has no effect on an estimate's grams, or its grams per tonne.
- `dig_origins` and `pile_loads` list just the loads in a dig or a pile, once each and in order.
  `core` lists just the layers of the cell that the point is on, and no two that touch are of one
  load. All three give the right weights, and the grades as of now.

**Laboratory results**
- A load's grade comes from the latest-issued result or withdrawal that was accepted for it, in
  whatever order they arrived, even while its tip was cancelled. Nothing else changes a grade.
- A result moves no ore, and changes only the estimates of ore that contains its load.
- A result's revisions are just the digs that changed, once each and in the order that they were
  recorded, with the right figures for before and after. For any period, their changes add up to the
  change in `mill_feed`, so books that are kept from them count no gold twice.

**Piles, tips, digs, moves and write-offs**
- A new pile is empty, and has the plan that you gave.
- A new pile, tip, dig, move or write-off changes only the piles that it names.
- A tip adds its weight of its own load on top, and leaves the layers below as they were.
- A dig takes exactly its weight, from the tops of the columns in its reach. It cuts no column while
  another in reach stands more than a kilogram higher.
- A move answers with the estimate of what a dig of the same scoop would take. Between two piles, it
  carries just that ore, from the top of one to the top of the other, and books it as moved out and
  moved in. Within one pile, it changes no account, but what it does to the layers is only tested.
- A write-off cuts each column in reach down to the surveyed height, in whole kilograms, and leaves
  the other columns alone.
- A dig or a write-off that's made straight after its preview has the same estimate.
- A recorded dig or write-off is never rewritten. Only a tip adds a load, and only a cancellation
  removes one.

**Cancellations**
- A cancelled tip leaves no ore in any pile or account. Every other load's kilograms stay in the same
  cells, in the same order and with the same grade, and stay in the accounts as they were.
- No cancellation changes what any pile's account shows as moved in or out.
- A cancellation answers with the tip's weight, at the load's grade or untested.
- Neither a cancellation nor the corrected tip changes any laboratory report. One that arrives in
  between revises nothing.

**What's accepted and refused**
- A refused call changes nothing.
- A pile, tip, dig, move or write-off with a new number is always accepted if its figures are within
  their limits, and its points are on piles that exist. So is a corrected tip, unless it's exactly a
  cancelled one. A dig or a move also needs enough ore in reach, and `not_enough_ore` says exactly
  how much is there.
- A cancellation with a new number is accepted just when its load is tipped and none of it has been
  milled, written off or booked as moved in or out.
- A result for a load that was ever tipped, with a grade that's within its limits, is refused in just
  two cases: it's earlier than the load's latest report (`outdated_result`), or it has the same time
  and says something else (`conflicting_result`). The same goes for a withdrawal.
- Any other report whose number is in use is refused. It's called a duplicate if it's exactly one that
  was accepted, and conflicting if not.
- Sending an accepted report again changes nothing, however much later it's sent. A result or
  withdrawal then lists no revisions. Any other report is called a duplicate, even a tip that has
  since been cancelled.

**Why stockpile.h says "not proved".** `stet build` runs no proofs, so its header says that of every
claim. A release's header says it only of `Yard`'s
four `every method` claims, such as that a dig is never rewritten. Those are proved too, as
`stet prove --list-claims` shows, and a release is refused if a new method breaks one. Two of them
leave out `cancel_tip`, which has its own proof that it rewrites no dig or write-off. None would cover
a new function that changed a yard without being one of its methods.

## What's only tested

- Where a load lands and the shape that it takes, and which of several equal columns gives a dig's
  last kilograms, against slow models that follow the same rules. Other tests check that ore rests
  no steeper than its angle of repose, and that a thin layer favors no side of a heap or a floor.
  None of it has been compared with a survey of a real pile.
- Where moved ore lands, just which kilograms each cell gets and in what order, and the layers that a
  move within one pile leaves, against a model that follows every kilogram. That model also checks
  that nothing but a move is counted as moved in or out. Other tests check that no side of a landing
  is favored with any load.
- The conversions to grams, to grams per tonne, and from a layer's weight to a core's millimeters.
- Which `Problem` a refused call gives, if it isn't a duplicate, conflicting or outdated, and each
  problem's message.
- That every call returns, and no input stops one. The indexes and sums that aren't proved safe are
  checked at run time.
- The C callers, which also run a year's ore, the largest grid, and several threads that read one
  yard at once.
- That the time of a result or a withdrawal doesn't grow with the loads in the digs that it revises,
  or with the rest of the yard.
- That plant.c stops at a damaged line, and wherever in a line its journal is cut short.
