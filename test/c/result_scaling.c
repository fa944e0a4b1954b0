// Tests that a laboratory report's time goes by the digs that it revises, and not by the loads in
// them or by the size of the yard.

#include "check.h"
#include "stockpile.h"

#include <stdio.h>
#include <time.h>

enum { rounds = 5, reports_per_round = 50000 };

static void tip_a_kilogram(stockpile_Yard *yard, int64_t load) {
  stockpile_Tip tip = {.load = load, .pile = 1, .kg = 1};
  CHECK(stockpile_Yard_record_tip(yard, &tip).kind == stockpile_NothingOrProblem_ok);
}

static void dig(stockpile_Yard *yard, int64_t id, int64_t kg) {
  stockpile_Scoop scoop = {.pile = 1, .kg = kg};
  CHECK(stockpile_Yard_record_dig(yard, id, 0, &scoop).kind == stockpile_EstimateOrProblem_ok);
}

// Load 0 is in one dig of `size` loads. The yard has as many other digs, and as many cancelled tips.
static void fill_yard(stockpile_Yard *yard, int64_t size) {
  stockpile_PileSpec plan = {
      .cells_x = 1, .cells_y = 1, .cell_mm = 1000, .kg_per_m3 = 1800, .repose_degrees = 37};
  CHECK(stockpile_Yard_add_pile(yard, 1, &plan).kind == stockpile_NothingOrProblem_ok);
  for (int64_t load = 0; load < size; load++) tip_a_kilogram(yard, load);
  dig(yard, 0, size);

  for (int64_t load = size; load < 2 * size; load++) {
    tip_a_kilogram(yard, load);
    dig(yard, load, 1);
    tip_a_kilogram(yard, -load);
    CHECK(stockpile_Yard_cancel_tip(yard, load, -load).kind == stockpile_EstimateOrProblem_ok);
  }
}

// Grades load 0 and withdraws that, by turns. Returns the processor time of the fastest round, which
// is the one that a busy machine disturbed least.
static clock_t time_reports(int64_t size) {
  stockpile_Yard yard;
  stockpile_Yard_new(&yard);
  fill_yard(&yard, size);

  clock_t fastest = 0;
  int64_t issued = 0;
  for (int round = 0; round < rounds; round++) {
    clock_t start = clock();
    for (int i = 0; i < reports_per_round; i++, issued++) {
      stockpile_RevisionListOrProblem revised =
          issued % 2 ? stockpile_Yard_withdraw_result(&yard, 0, issued)
                     : stockpile_Yard_record_result(&yard, 0, issued, 2000);
      CHECK(revised.kind == stockpile_RevisionListOrProblem_ok && revised.ok.size == 1);
      stockpile_drop_RevisionList(&revised.ok);
    }

    clock_t spent = clock() - start;
    if (round == 0 || spent < fastest) fastest = spent;
  }

  stockpile_drop_Yard(&yard);
  return fastest;
}

int main(void) {
  clock_t small = time_reports(20), large = time_reports(2000);
  printf("a report in a yard 100 times as large: %.1f times as long\n", (double)large / small);
  CHECK(large < 5 * small);
}
