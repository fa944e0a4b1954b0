// Tests each way of adding and removing ore on the largest pile that the limits allow.

#include "check.h"
#include "stockpile.h"

#include <stdio.h>

// Tips the heaviest load, of pure gold, in a corner of the largest grid, and digs all of it from
// the opposite corner. Another is moved to that corner, and then written off. A third is cancelled.
static void test_the_limits(int64_t cell_mm, int64_t kg_per_m3, int64_t repose_degrees) {
  stockpile_Yard yard;
  stockpile_Yard_new(&yard);
  int64_t side = stockpile_max_cells_per_side, far_mm = side * cell_mm - 1;
  stockpile_PileSpec plan = {.cells_x = side, .cells_y = side, .cell_mm = cell_mm,
                             .kg_per_m3 = kg_per_m3, .repose_degrees = repose_degrees};
  CHECK(stockpile_Yard_add_pile(&yard, 1, &plan).kind == stockpile_NothingOrProblem_ok);

  stockpile_Tip tip = {.load = 1, .pile = 1, .at = {far_mm, far_mm}, .kg = stockpile_max_load_kg};
  CHECK(stockpile_Yard_record_tip(&yard, &tip).kind == stockpile_NothingOrProblem_ok);
  stockpile_RevisionListOrProblem revised =
      stockpile_Yard_record_result(&yard, 1, 0, stockpile_max_grade_ppb);
  CHECK(revised.kind == stockpile_RevisionListOrProblem_ok);
  stockpile_drop_RevisionList(&revised.ok);

  stockpile_Scoop scoop = {.pile = 1, .at = {0, 0}, .reach_mm = INT64_MAX, .kg = tip.kg};
  stockpile_EstimateOrProblem dug = stockpile_Yard_record_dig(&yard, 1, 0, &scoop);
  CHECK(dug.kind == stockpile_EstimateOrProblem_ok);
  CHECK(gold_ug(&dug.ok) == tip.kg * stockpile_max_grade_ppb);

  tip.load = 2;
  CHECK(stockpile_Yard_record_tip(&yard, &tip).kind == stockpile_NothingOrProblem_ok);
  stockpile_Move move = {.scoop = scoop, .to_pile = 1, .to = scoop.at};
  CHECK(stockpile_Yard_record_move(&yard, 1, &move).kind == stockpile_EstimateOrProblem_ok);
  stockpile_Survey survey = {.pile = 1, .at = tip.at, .reach_mm = INT64_MAX, .height_mm = 0};
  stockpile_EstimateOrProblem lost = stockpile_Yard_record_write_off(&yard, 1, 0, &survey);
  CHECK(lost.kind == stockpile_EstimateOrProblem_ok && lost.ok.untested_kg == tip.kg);

  tip.load = 3;
  tip_and_cancel(&yard, tip);
  stockpile_drop_Yard(&yard);
  printf("the largest grid, with cells of %lld mm", (long long)cell_mm);
}

int main(void) {
  test_the_limits(stockpile_max_cell_mm, stockpile_max_kg_per_m3, 89);
  print_time();
  test_the_limits(100, 1800, 37);
  print_time();
}
