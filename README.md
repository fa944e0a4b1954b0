# stockpile

Ore reaches a gold plant's stockpiles days before the laboratory says how rich it is. This library,
which a C program calls, keeps track of that ore in the meantime. You tell it where each truckload
was tipped and where the loaders dug. It tells you the gold in a pile, a proposed dig or a shift's
mill feed, and revises those figures as the laboratory's results arrive. Ore that has no result yet
is reported separately, and is never counted as barren.

Each pile is a grid of columns, and each column is a stack of layers from different loads. A load
spreads at the ore's angle of repose, and a dig takes from the highest columns in its reach. You can
also move ore between piles, write off ore that a survey didn't find, and cancel a mistaken tip.

## Try it

[plant.c](hosts/c/plant.c) is a small caller. It reads a *journal*, in which each line stands for one
call. In this one, two trucks tip side by side, and the laboratory finds 4.2 g/t in the first. At hour
32, a loader digs 18 t from between them. The second load's result doesn't come until hour 80.

```sh
stet release stockpile.stet --lib c -o dist/c
cc -O2 -iquote dist/c hosts/c/plant.c dist/c/libstockpile.a -pthread -lm -o dist/plant
dist/plant << END
pile 1 40 20 1000 1800 37
tip 101 1 10000 10000 90000
tip 102 1 13000 10000 85000
result 101 20 4200
dig 1 32 1 12000 10000 2000 18000
result 102 80 1100
feed 24 48
preview 1 9000 10000 2000 15000
END
```

It prints these answers:

```text
pile 1: ok
tip 101: ok
tip 102: ok
result 101: digs revised: 0
dig 1: 17.84 g of gold in 4248 kg (4.20 g/t), 13752 kg untested
result 102: digs revised: 1
  dig 1 is now 32.97 g of gold in 18000 kg (1.83 g/t), 0 kg untested
feed 24: 32.97 g of gold in 18000 kg (1.83 g/t), 0 kg untested
preview 1: 63.00 g of gold in 15000 kg (4.20 g/t), 0 kg untested
```

Most of the dig was untested when it went to the mill. The late result revises it, and with it the
mill feed from hour 24 to hour 48. The last line shows what the next scoop would hold, if it were
taken from the first load's side.

## The journal's commands

A line is a command and its whole numbers, and `#` starts a comment. Weights are in kilograms, and
grades are in parts per billion, so 4200 is 4.2 g/t. Lengths are in millimeters, and a point is
measured from its pile's corner. You choose the unit of time, and the numbers of the piles, loads,
digs, moves, write-offs and cancellations.

| Command | Its call, `stockpile_Yard_…` | What it does |
|-|-|-|
| `pile PILE CELLS_X CELLS_Y CELL_MM KG_PER_M3 REPOSE_DEGREES` | `add_pile` | Adds an empty pile with this *plan*: its grid, density and angle of repose |
| `tip LOAD PILE X Y KG` | `record_tip` | Spreads a weighed load over a pile |
| `cancel NUMBER LOAD` | `cancel_tip` | Takes a mistaken tip out of its pile and account, and estimates its ore |
| `dig DIG TIME PILE X Y REACH KG` | `record_dig` | Takes a weighed dig to the mill, and estimates it |
| `move MOVE PILE X Y REACH KG TO_PILE TO_X TO_Y` | `record_move` | Lifts what a dig would, lands it blended on the same pile or another, and estimates it |
| `writeoff NUMBER TIME PILE X Y REACH HEIGHT` | `record_write_off` | Writes off the ore above a surveyed height, and estimates it |
| `result LOAD TIME PARTS_PER_BILLION` | `record_result` | Sets a load's grade, and lists the earlier digs that this revises |
| `withdraw LOAD TIME` | `withdraw_result` | Makes a load untested again, and lists the digs that this revises |
| `preview PILE X Y REACH KG` | `preview_dig` | Estimates a proposed dig |
| `excess PILE X Y REACH HEIGHT` | `preview_write_off` | Estimates a proposed write-off |
| `stock PILE` | `pile_estimate` | Estimates the ore that's in a pile now |
| `loads PILE` | `pile_loads` | Lists the loads in a pile |
| `core PILE X Y` | `core` | Lists the layers under a point |
| `account PILE` | `pile_account` | Estimates a pile's ore for its whole life: tipped, moved in, moved out, milled, written off and remaining |
| `balance LOAD` | `load_balance` | Says how much of a load remains in all piles, and how much was milled or written off |
| `origins DIG` | `dig_origins` | Lists the loads in a dig |
| `feed FROM UNTIL` | `mill_feed` | Estimates the digs of a period, which includes its start and not its end |
| `losses FROM UNTIL` | `losses` | Estimates the write-offs of such a period |

The first eight are *reports*, which change the record, and the others only read it. One more call,
`dig_estimate`, estimates an earlier dig and has no command.

At the first line that it can't read, plant.c names that line, runs nothing more and exits with 1. A
last line with no newline is unreadable, whatever it says. A refused report doesn't stop it.

Longer journals show [a few days at a plant](hosts/c/week.journal),
[a move and a write-off](hosts/c/blending.journal), [a corrected tip](hosts/c/correction.journal) and
[each refusal](hosts/c/refusals.journal). Each has its answers in the .expected file beside it.

## Call it from C

A *yard* holds a plant's whole record. Build this program as you did plant.c. It prints
`1 dig revised: 75.6 g of gold, 0 kg untested`.

```c
#include "stockpile.h"
#include <stdio.h>

static int refuse(const stockpile_Problem *problem) {
  stockpile_Text message = stockpile_Problem_message(problem);
  fprintf(stderr, "%.*s\n", (int)message.size, message.data);
  stockpile_drop_Text(&message);
  return 1;
}

static int run(stockpile_Yard *yard) {
  stockpile_PileSpec plan = {
      .cells_x = 40, .cells_y = 20, .cell_mm = 1000, .kg_per_m3 = 1800, .repose_degrees = 37};
  stockpile_NothingOrProblem done = stockpile_Yard_add_pile(yard, 1, &plan);
  if (done.kind != stockpile_NothingOrProblem_ok) return refuse(&done.failed);

  stockpile_Point at = {.x_mm = 10000, .y_mm = 10000};
  done = stockpile_Yard_record_tip(yard, &(stockpile_Tip){.load = 101, .pile = 1, .at = at, .kg = 90000});
  if (done.kind != stockpile_NothingOrProblem_ok) return refuse(&done.failed);

  // Dig 1, at hour 32, comes before the load is tested.
  stockpile_Scoop scoop = {.pile = 1, .at = at, .reach_mm = 2000, .kg = 18000};
  stockpile_EstimateOrProblem dug = stockpile_Yard_record_dig(yard, 1, 32, &scoop);
  if (dug.kind != stockpile_EstimateOrProblem_ok) return refuse(&dug.failed);

  // At hour 80, the laboratory reports 4.2 g/t.
  stockpile_RevisionListOrProblem revised = stockpile_Yard_record_result(yard, 101, 80, 4200);
  if (revised.kind != stockpile_RevisionListOrProblem_ok) return refuse(&revised.failed);

  stockpile_Estimate feed = stockpile_Yard_mill_feed(yard, 24, 48);
  printf("%zu dig revised: %.1f g of gold, %lld kg untested\n", revised.ok.size,
         stockpile_Estimate_gold_grams(&feed), (long long)feed.untested_kg);
  stockpile_drop_RevisionList(&revised.ok);
  return 0;
}

int main(void) {
  stockpile_Yard yard;
  stockpile_Yard_new(&yard);
  int status = run(&yard);
  stockpile_drop_Yard(&yard);
  return status;
}
```

The calls have the journal's units, and dist/c/stockpile.h documents each call and its limits.

- **An estimate** has `tested_kg`, `untested_kg` and the exact gold in the tested part. Read that with
  `stockpile_Estimate_gold_grams` or `stockpile_Estimate_grams_per_tonne`.
- **A call that's refused** gets a `Problem` back, which says why.
- **Free** each list and message that you're given. Several threads may read a yard at once, but
  nothing else may use it while a call changes it.
- **Running out of memory** aborts the process. To survive it, make every call in `stockpile_TRY`
  with one heap, from `stockpile_Yard_new` on. The yard is still lost, so replay into a new one.
- **Nothing is saved.** After a restart, replay your journal in the same order. Keep every accepted
  report in it, even a result that revised nothing, or a tip that was cancelled. A version of the
  library that places ore differently rebuilds a different record, and could refuse an accepted dig.

## Repeated and late reports

- **Send a report again** if you aren't sure that it arrived. A used number is refused before
  anything else is checked. It's `duplicate_pile`, `duplicate_load`, `duplicate_dig`,
  `duplicate_move`, `duplicate_write_off` or `duplicate_cancellation` if the report is exactly one
  that was accepted, and you can ignore that. Otherwise it's the matching `conflicting_` problem.
  That report isn't on record, so have someone look at it.
- **A result or a withdrawal has the time at which the laboratory issued it,** which is compared only
  with that load's latest. An earlier one is refused as `outdated_result`. With the same time, a
  repeat is accepted and revises nothing, and anything else is `conflicting_result`.
- **A laboratory report that's dated too late can only be corrected by a later one.** Until then the
  load's rightly dated reports are all refused, so check a time before you send it.
- **Ore is added and removed in the order that its reports arrive.** So a late dig or write-off takes
  ore that was tipped since. Its time only decides which period's total it's in.

## Correct a mistake

To correct a tip, cancel it under a number of the cancellation's own, and enter the right tip with the
same load number. Here a 90 t truck for pile 2 was keyed in as 900 t on pile 1:

    tip 101 1 10000 10000 900000
    cancel 1 101
    tip 101 2 10000 10000 90000

In C, the middle line is `stockpile_Yard_cancel_tip(yard, 1, 101)`, which answers with the estimate
of the ore that it takes off the record.

- **The load's layers go,** wherever on its pile they've been moved, and the ore above them sinks
  within its own cell. No account counts the load as tipped, and it's neither mill feed nor a loss.
- **The corrected tip lands on top,** with the load's latest laboratory report. A result or a
  withdrawal that arrives in between is accepted as usual, and revises nothing. But until then the
  load is `unknown_load` to a balance or another cancellation.
- **Cancel before any of the load leaves its pile.** Once some is milled or written off, it's refused
  as `ore_already_removed`. Otherwise, once some has been moved to another pile, it's refused as
  `ore_already_moved`, even if that ore has come back.
- **The corrected tip has to differ from each cancelled one.** An exact repeat is `duplicate_load`
  and adds no ore, so sending the mistake again does no harm. If you cancelled a tip that was right,
  enter it again a millimeter away.

Some mistakes can't be undone, so check a report before you send it.

- **Once it's too late to cancel an overweight tip, only a write-off removes the excess,** which is
  then booked as a loss. If 400 kg was keyed in as 4,000, the load still shows 4,000 kg tipped, and the
  period's losses include 3,600 kg, and its gold, that never existed.
- **A mistyped dig or pile is permanent.** An 18 t dig that's keyed in as 180 t stays in the mill
  feed, and its ore is missing from the pile. A pile keeps a wrong density, angle or grid even once
  it's empty, and the right plan is `conflicting_pile`. Nor can a move, a write-off or a cancellation
  be taken back.

## How far to trust an estimate

The sums are exact, but the gold in a scoop depends on where the library thinks that each load lies.
That comes from a simple model, which hasn't been compared with a survey of a real pile. It has these
known limits, and no answer warns you of them.

**Where a load lands**
- **One dug hole can draw in a whole load from a heap's peak, and 50 mm can decide that.** A load
  fills one hollow before it looks for the next. In [this journal](test/journals/dug_hole.journal),
  a rich load is tipped on a peak, 20 m from a hole, and a 20 t scoop of the hole then has 200 g of
  gold. With the load tipped 50 mm farther away, it has 20 g. In the same way, a load on a peak
  between two pits can all go into one.
- **Ore heaps up too high behind a thin rib** between dug faces, once it has got round the rib's end.
  That's because slopes are measured in a straight line from the tipping point.
- **A cancelled tip has still displaced the loads that were tipped after it.** They ran down its
  slopes, and don't spread again when it goes, however steep that leaves them. In
  [this journal](test/journals/displaced_load.journal), a 90 t load is left with 8,571 kg within 2 m
  of where it was tipped. Without the mistake, it would have 43,777 kg there.
- **Make cells at least 100 mm wide.** A finer grid is accepted, but whole kilograms are too coarse
  to give it a shape. One kilogram stands over 5 m high on a cell of 10 mm, so loads spread too far
  and a core's heights mean little.

**Moves and surveys**
- **A blend is only as even as whole kilograms allow.** Each cell gets its share of what's still to
  land, to within a kilogram of each load, so a cell that gets one kilogram gets just one load. That
  evens out over an area, but can leave a load a few kilograms out for each row of cells. So trust a
  thin landing's grade only over hundreds of cells. With half of a bucket barren and half at 10 g/t,
  and a kilogram on each 250 mm cell, the moved ore is 2.7 to 7.5 g/t within a reach of 1 m, and 4.2
  to 5.9 within 2 m. A load with only tens of kilograms in the bucket can still favor one side.
- **Moved ore's order within a cell is only a convention.** Real ore lands mixed, but each cell's
  share is stacked with the lowest load number at the bottom. So a dig or a write-off that takes
  only part of that share gets the higher numbers first.
- **A survey can't add ore.** If it finds more than is on record, those cells stay as they are.

## Time and memory

[slow/years.sh](slow/years.sh) measures these, on piles of 150 by 80 one-meter cells. A year has
100,000 loads and 720,000 scattered digs of 20 t, each previewed first.

| The plant | Time | Memory |
|-|-|-|
| A year with tips all over four piles, and no moves | 20 s | 550 MB |
| That year, with a quarter of the ore moved in 180,000 buckets to all over a blending pile | 40 s | 1.3 GB |
| That year, with as many buckets moved among the four piles, so some ore is moved many times | 55 s | 2.4 GB |
| The first year, with 1,000 mistaken tips that are cancelled at once | 20 s | 550 MB |
| Just 60 days with each pile's tips at one spot, and no moves | 55 s | 1.5 GB |

[slow/late_results.sh](slow/late_results.sh) measures a heavier plant, with as many loads a day. Each
of its two piles is built at one spot for five days and dug for the next five, so a dig holds about
350 loads. For the first row, run [its program](test/c/many_loads_per_dig.c) with the arguments `30 5`.

| That plant | Time | Memory |
|-|-|-|
| 30 days, with results five days late | 18 s | 2.2 GB |
| 60 days, with results five days late | 40 s | 4.4 GB |
| 60 days, with results on time | 34 s | 4.3 GB |

**Memory keeps growing with the digs, though the stock doesn't.** Every dig keeps its loads for good,
so that a result can revise it. At that plant's rate, a year would need about 26 GB. A replay after a
restart takes the same time and memory again.

None of these is an upper bound, since memory also grows with the layers. A tip or a move onto a
heap's peak leaves a layer on all of it. A move can leave a layer of each of its loads on every cell
that it covers, and its time goes by its loads times those cells. One move of 9,000 t from 100 loads
onto 100 mm cells takes under a second and 240 MB. One of a million tonnes from 10,000 loads onto
one-meter cells takes 12 s and 5.5 GB.

A cancellation looks through every layer of its load's pile. That takes about 30 ms
with 1,000 loads tipped at one spot, 0.1 s on the largest grid, and a few seconds after a move of a
million tonnes within the pile.

## What's proved

These hold for every call that returns. They're proved of the Stet source, so they rely on the
compiler, and on a caller that keeps the header's rules. **Where on a pile ore lands is only tested,**
for both tips and moves, and the gold in a scoop depends on that.

**Weights and gold**
- Every load's kilograms are exactly divided between the piles' layers, the digs and the write-offs,
  however often they're moved, and `load_balance` reports that division.
- Every pile's account balances exactly, in tested weight, untested weight and gold. Its tipped,
  milled and written-off ore is just that of the pile's own uncancelled tips, digs and write-offs.
- No move, write-off or cancellation changes any period's mill feed.
- An estimate's untested weight is exactly the ore that has no result, and its gold is exactly each
  tested load's kilograms times its grade. That covers piles, accounts, digs, moves, write-offs, mill
  feed and losses. Untested ore has no effect on an estimate's grams, or its grams per tonne.
- `dig_origins` and `pile_loads` list just the loads in a dig or a pile, once each and in order.
  `core` lists just the layers of the cell that the point is on, and no two that touch are of one
  load. All three give the right weights, and the grades as of now.

**Laboratory results**
- A load's grade comes from the latest-issued result or withdrawal that was accepted for it, in
  whatever order they arrived, even while its tip was cancelled. Nothing else changes a grade.
- A result moves no ore, and changes only the estimates of ore that contains its load.
- A result's revisions are just the digs that changed, once each and in the order that they were
  recorded, with the right figures for before and after. For any period, their changes add up to the
  change in `mill_feed`, so books that are kept from them count no gold twice.

**Piles, tips, digs, moves and write-offs**
- A new pile is empty, and has the plan that you gave.
- A new pile, tip, dig, move or write-off changes only the piles that it names.
- A tip adds its weight of its own load on top, and leaves the layers below as they were.
- A dig takes exactly its weight, from the tops of the columns in its reach. It cuts no column while
  another in reach stands more than a kilogram higher.
- A move answers with the estimate of what a dig of the same scoop would take. Between two piles, it
  carries just that ore, from the top of one to the top of the other, and counts it as moved out and
  moved in. Within one pile, it changes no account, but what it does to the layers is only tested.
- A write-off cuts each column in reach down to the surveyed height, in whole kilograms, and leaves
  the other columns alone.
- A dig or a write-off that's made straight after its preview has the same estimate.
- A recorded dig or write-off is never rewritten. Only a tip adds a load, and only a cancellation
  removes one.

**Cancellations**
- A cancelled tip leaves no ore in any pile or account. Every other load's kilograms stay in the same
  cells, in the same order and with the same grade, and stay in the accounts as they were.
- No cancellation changes what any pile's account shows as moved in or out.
- A cancellation answers with the tip's weight, at the load's grade or untested.
- Neither a cancellation nor the corrected tip changes any laboratory report. One that arrives in
  between revises nothing.

**What's accepted and refused**
- A refused call changes nothing.
- A pile, tip, dig, move or write-off with a new number is always accepted if its figures are within
  their limits, and its points are on piles that exist. So is a corrected tip, unless it's exactly a
  cancelled one. A dig or a move also needs enough ore in reach, and `not_enough_ore` says exactly
  how much is there.
- A cancellation with a new number is accepted just when its load is tipped and none of it has been
  milled, written off or counted as moved in or out.
- A result for a load that was ever tipped, with a grade that's within its limits, is refused in just
  two cases: it's earlier than the load's latest report (`outdated_result`), or it has the same time
  and says something else (`conflicting_result`). The same goes for a withdrawal.
- Any other report whose number is in use is refused. It's called a duplicate if it's exactly one that
  was accepted, and conflicting if not.
- Sending an accepted report again changes nothing, however much later it's sent. A result or
  withdrawal then lists no revisions. Any other report is called a duplicate, even a tip that has
  since been cancelled.

**Why stockpile.h says "not proved".** `stet build` runs no proofs, so its header says that of every
claim. A release's header says it only of `Yard`'s
four `every method` claims, such as that a dig is never rewritten. Those are proved too, as
`stet prove --list-claims` shows, and a release is refused if a new method breaks one. Two of them
leave out `cancel_tip`, which has its own proof that it rewrites no dig or write-off. None would cover
a new function that changed a yard without being one of its methods.

## What's only tested

- Slow models that follow the same rules check where a load lands, the shape that it takes, and which
  of several equal columns gives a dig's last kilograms. Other tests check that ore rests no steeper
  than its angle of repose, and that a thin layer favors no side of a heap or a floor.
- A model that follows every kilogram checks where moved ore lands, just which kilograms each cell
  gets and in what order, and the layers that a move within one pile leaves. It also checks that
  nothing but a move is counted as moved in or out. Other tests check that no side of a landing is
  favored with any load.
- Examples check the conversions to grams, to grams per tonne, and from a layer's weight to a core's
  millimeters.
- Examples also check each problem's message, and which `Problem` a refused call gives if it isn't a
  duplicate, conflicting or outdated.
- Tests with odd and extreme numbers check that every call returns, and that no input stops one. The
  indexes and sums that aren't proved safe are checked at run time.
- C programs run a year's ore, the largest grid, and several threads that read one yard at once.
  Another checks that the time of a result or a withdrawal doesn't grow with the loads in the digs
  that it revises, or with the rest of the yard.
- Scripts check plant.c's answers, and that it stops at a damaged line, and wherever in a line its
  journal is cut short.

## Work on it

[NOTES.md](NOTES.md) has the rules that must always hold, and the finer ones that this page leaves out.
A change has to pass `stet prove --thorough`, and then `stet test --thorough --scripts`. Each script
in test/ and slow/ also runs alone, from this folder.

| Place | What's there |
|-|-|
| stockpile.stet | The types of reports and answers, and the yard with the claims that always hold of it |
| yard/ | The calls, a file for each subject, and the problems that they can give |
| specs/ | The spec functions, which define the terms of the yard's claims and never run |
| proofs/ | The laws and lemmas about the yard, and the proofs that `stet prove` has saved |
| ore/ | One pile's grid, layers and ledger, the estimates, and their tests |
| stockpile.tests, tests/ | The yard's tests in Stet, with the helpers and the starting yard that they share |
| hosts/c/ | The sample caller and its journals |
| test/ | The scripts that test the built library, with their C programs and journals |
| slow/ | The scripts that measure time and memory |
