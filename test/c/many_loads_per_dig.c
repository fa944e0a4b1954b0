// Runs a plant whose digs each hold hundreds of loads. Its two piles take turns: each is built at
// one spot for five days, and dug for the next five. It checks that the digs' answers and their
// revisions add up to the mill's feed.
//
// `many_loads_per_dig DAYS LAG` has each result arrive LAG days after its tip.

#include "check.h"
#include "stockpile.h"

#include <stdio.h>
#include <stdlib.h>

enum { loads_per_day = 274, days_per_turn = 5, digs_per_load = 10 };

// The gold that the plant believes was milled, from the digs' answers and their revisions alone.
static int64_t booked_ug, digs, revisions;

static void report_result(stockpile_Yard *yard, int64_t load, int64_t day) {
  stockpile_RevisionListOrProblem revised = stockpile_Yard_record_result(yard, load, day, 2000);
  CHECK(revised.kind == stockpile_RevisionListOrProblem_ok);
  for (size_t i = 0; i < revised.ok.size; i++) {
    booked_ug += gold_ug(&revised.ok.data[i].after) - gold_ug(&revised.ok.data[i].before);
  }
  revisions += revised.ok.size;
  stockpile_drop_RevisionList(&revised.ok);
}

static void report_dig(stockpile_Yard *yard, int64_t dig, int64_t day, int64_t pile) {
  stockpile_Point at = {.x_mm = 25000 + dig * 618 % 997 * 100, .y_mm = dig * 331 % 797 * 100};
  stockpile_Scoop scoop = {.pile = pile, .at = at, .reach_mm = 2000, .kg = 20000};
  stockpile_EstimateOrProblem dug = stockpile_Yard_record_dig(yard, dig, day, &scoop);
  if (dug.kind == stockpile_EstimateOrProblem_failed) {
    CHECK(dug.failed.kind == stockpile_Problem_not_enough_ore);
    return;
  }

  booked_ug += gold_ug(&dug.ok);
  digs++;
}

int main(int argc, char **argv) {
  CHECK(argc == 3);
  int64_t days = atoi(argv[1]), lag = atoi(argv[2]);
  CHECK(days > 0 && lag >= 0);

  stockpile_Yard yard;
  stockpile_Yard_new(&yard);
  stockpile_PileSpec plan = {
      .cells_x = 150, .cells_y = 80, .cell_mm = 1000, .kg_per_m3 = 1800, .repose_degrees = 37};
  for (int64_t pile = 0; pile < 2; pile++) {
    CHECK(stockpile_Yard_add_pile(&yard, pile, &plan).kind == stockpile_NothingOrProblem_ok);
  }

  for (int64_t load = 0; load < days * loads_per_day; load++) {
    int64_t day = load / loads_per_day, pile = day / days_per_turn % 2;
    stockpile_Tip tip = {.load = load, .pile = pile, .at = {75000, 40000}, .kg = 150000};
    CHECK(stockpile_Yard_record_tip(&yard, &tip).kind == stockpile_NothingOrProblem_ok);
    if (day >= lag) report_result(&yard, load - lag * loads_per_day, day);
    for (int i = 0; day >= days_per_turn && i < digs_per_load; i++) {
      report_dig(&yard, load * digs_per_load + i, day, 1 - pile);
    }
  }

  stockpile_Estimate feed = stockpile_Yard_mill_feed(&yard, 0, days);
  CHECK(gold_ug(&feed) == booked_ug);
  stockpile_drop_Yard(&yard);
  printf("%lld days with results %lld days late: %lld digs and %lld revisions\n", (long long)days,
         (long long)lag, (long long)digs, (long long)revisions);
}
