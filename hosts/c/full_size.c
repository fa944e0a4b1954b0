// Tests the library from C at full size: a year at a large plant, and then its largest pile. It
// keeps its own books, as a plant's program would, and checks that the library's agree.

#include "stockpile.h"

#include <stdio.h>
#include <stdlib.h>
#include <time.h>

#define CHECK(condition)                                         \
  do {                                                           \
    if (!(condition)) {                                          \
      fprintf(stderr, "line %d: %s\n", __LINE__, #condition);    \
      exit(1);                                                   \
    }                                                            \
  } while (0)

enum { days = 365, loads_per_day = 274, piles = 4, laboratory_days = 5, scoop_kg = 20000 };
enum { loads = days * loads_per_day, build_up_days = 15 };

static int64_t load_kg[loads];

// What the plant believes was fed on each day, from the digs' answers and their revisions alone.
static struct {
  int64_t tested_kg, untested_kg, gold_ug;
} fed[days];

static int64_t random_below(int64_t limit) {
  static uint64_t state = 1;
  state = state * 6364136223846793005u + 1442695040888963407u;
  return (int64_t)(state >> 33) % limit;
}

static stockpile_Point random_point(void) {
  int64_t x_mm = random_below(150000);
  return (stockpile_Point){.x_mm = x_mm, .y_mm = random_below(80000)};
}

static int64_t grade_of(int64_t load) { return load * 7919 % 9000; }

static int64_t gold_ug(const stockpile_Estimate *estimate) {
  CHECK(estimate->gold_ug.high == 0 && estimate->gold_ug.low <= INT64_MAX);
  return (int64_t)estimate->gold_ug.low;
}

static void book(int64_t day, const stockpile_Estimate *estimate, int sign) {
  fed[day].tested_kg += sign * estimate->tested_kg;
  fed[day].untested_kg += sign * estimate->untested_kg;
  fed[day].gold_ug += sign * gold_ug(estimate);
}

// Each day, the trucks tip and an earlier day's results arrive. Once the piles have built up, the
// loaders take as much as was tipped.
static int64_t run_day(stockpile_Yard *yard, int64_t day, int64_t digs) {
  int64_t wanted_kg = 0;
  for (int64_t load = day * loads_per_day; load < (day + 1) * loads_per_day; load++) {
    load_kg[load] = 120000 + random_below(60000);
    stockpile_Tip tip = {.load = load, .pile = load % piles, .at = random_point(), .kg = load_kg[load]};
    CHECK(stockpile_Yard_record_tip(yard, &tip).kind == stockpile_NothingOrProblem_ok);
    if (day >= build_up_days) wanted_kg += tip.kg;
  }

  for (int misses = 0; wanted_kg > 0;) {
    stockpile_Scoop scoop = {.at = random_point(), .reach_mm = 3000, .kg = scoop_kg};
    scoop.pile = random_below(piles);
    stockpile_EstimateOrProblem shown = stockpile_Yard_preview_dig(yard, &scoop);
    if (shown.kind == stockpile_EstimateOrProblem_failed) {
      CHECK(shown.failed.kind == stockpile_Problem_not_enough_ore && ++misses < 100000);
      continue;
    }

    stockpile_EstimateOrProblem dug = stockpile_Yard_record_dig(yard, digs++, day, &scoop);
    CHECK(dug.kind == stockpile_EstimateOrProblem_ok);
    CHECK(dug.ok.tested_kg == shown.ok.tested_kg && gold_ug(&dug.ok) == gold_ug(&shown.ok));
    CHECK(dug.ok.tested_kg + dug.ok.untested_kg == scoop_kg);
    book(day, &dug.ok, 1);
    wanted_kg -= scoop_kg;
  }

  int64_t first = (day - laboratory_days) * loads_per_day;
  for (int64_t load = first; first >= 0 && load < first + loads_per_day; load++) {
    stockpile_RevisionListOrProblem revised =
        stockpile_Yard_record_result(yard, load, day, grade_of(load));
    CHECK(revised.kind == stockpile_RevisionListOrProblem_ok);
    for (size_t i = 0; i < revised.ok.size; i++) {
      book(revised.ok.data[i].time, &revised.ok.data[i].before, -1);
      book(revised.ok.data[i].time, &revised.ok.data[i].after, 1);
    }
    stockpile_drop_RevisionList(&revised.ok);
  }
  return digs;
}

static void check_books(const stockpile_Yard *yard, int64_t digs) {
  int64_t untested_kg = 0, gold = 0, removed_kg = 0;
  for (int64_t load = 0; load < loads; load++) {
    stockpile_BalanceOrProblem balance = stockpile_Yard_load_balance(yard, load);
    CHECK(balance.kind == stockpile_BalanceOrProblem_ok);
    CHECK(balance.ok.remaining_kg + balance.ok.removed_kg == load_kg[load]);
    removed_kg += balance.ok.removed_kg;
    if (load / loads_per_day < days - laboratory_days) gold += load_kg[load] * grade_of(load);
    else untested_kg += load_kg[load];
  }
  CHECK(removed_kg == digs * scoop_kg);

  // All the gold and all the untested ore are in the mill's feed or in a pile.
  for (int64_t day = 0; day < days; day++) {
    stockpile_Estimate feed = stockpile_Yard_mill_feed(yard, day, day + 1);
    CHECK(feed.tested_kg == fed[day].tested_kg && feed.untested_kg == fed[day].untested_kg);
    CHECK(gold_ug(&feed) == fed[day].gold_ug);
    untested_kg -= feed.untested_kg;
    gold -= gold_ug(&feed);
  }
  for (int64_t pile = 0; pile < piles; pile++) {
    stockpile_EstimateOrProblem stock = stockpile_Yard_pile_estimate(yard, pile);
    CHECK(stock.kind == stockpile_EstimateOrProblem_ok);
    untested_kg -= stock.ok.untested_kg;
    gold -= gold_ug(&stock.ok);
  }
  CHECK(untested_kg == 0 && gold == 0);
}

static void test_a_year(void) {
  stockpile_Yard yard;
  stockpile_Yard_new(&yard);
  stockpile_PileSpec plan = {
      .cells_x = 150, .cells_y = 80, .cell_mm = 1000, .kg_per_m3 = 1800, .repose_degrees = 37};
  for (int64_t pile = 0; pile < piles; pile++) {
    CHECK(stockpile_Yard_add_pile(&yard, pile, &plan).kind == stockpile_NothingOrProblem_ok);
  }

  int64_t digs = 0;
  for (int64_t day = 0; day < days; day++) digs = run_day(&yard, day, digs);
  check_books(&yard, digs);
  stockpile_drop_Yard(&yard);
  printf("%d loads and %lld digs", loads, (long long)digs);
}

// Tips the heaviest load, of pure gold, in a corner of the largest grid, and digs all of it from
// the opposite corner.
static void test_the_limits(int64_t cell_mm, int64_t kg_per_m3, int64_t repose_degrees) {
  stockpile_Yard yard;
  stockpile_Yard_new(&yard);
  int64_t side = stockpile_max_cells_per_side, far_mm = side * cell_mm - 1;
  stockpile_PileSpec plan = {.cells_x = side, .cells_y = side, .cell_mm = cell_mm,
                             .kg_per_m3 = kg_per_m3, .repose_degrees = repose_degrees};
  CHECK(stockpile_Yard_add_pile(&yard, 1, &plan).kind == stockpile_NothingOrProblem_ok);

  stockpile_Tip tip = {.load = 1, .pile = 1, .at = {far_mm, far_mm}, .kg = stockpile_max_load_kg};
  CHECK(stockpile_Yard_record_tip(&yard, &tip).kind == stockpile_NothingOrProblem_ok);
  stockpile_RevisionListOrProblem revised =
      stockpile_Yard_record_result(&yard, 1, 0, stockpile_max_grade_ppb);
  CHECK(revised.kind == stockpile_RevisionListOrProblem_ok);
  stockpile_drop_RevisionList(&revised.ok);

  stockpile_Scoop scoop = {.pile = 1, .at = {0, 0}, .reach_mm = INT64_MAX, .kg = tip.kg};
  stockpile_EstimateOrProblem dug = stockpile_Yard_record_dig(&yard, 1, 0, &scoop);
  CHECK(dug.kind == stockpile_EstimateOrProblem_ok);
  CHECK(gold_ug(&dug.ok) == tip.kg * stockpile_max_grade_ppb);
  stockpile_drop_Yard(&yard);
  printf("the largest grid, with cells of %lld mm", (long long)cell_mm);
}

static void print_time(void) {
  static clock_t last;
  clock_t now = clock();
  printf(": %.1f s\n", (double)(now - last) / CLOCKS_PER_SEC);
  last = now;
}

int main(void) {
  test_a_year();
  print_time();
  test_the_limits(stockpile_max_cell_mm, stockpile_max_kg_per_m3, 89);
  print_time();
  test_the_limits(100, 1800, 37);
  print_time();
}
