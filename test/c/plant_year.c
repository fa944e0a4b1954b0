// Runs up to a year at a large plant. It keeps its own books, as a plant's program would, and checks
// that the library agrees with them.
//
// `plant_year ROUTINE DAYS` follows one of the routines below.

#include "check.h"
#include "stockpile.h"

#include <stdio.h>
#include <stdlib.h>
#include <string.h>

enum { max_days = 365, loads_per_day = 274, piles = 4, laboratory_days = 5, scoop_kg = 20000 };
enum { build_up_days = 15, blending_pile = piles };

static enum {
  standard,  // Trucks tip all over the piles, and nothing is moved.
  one_spot,  // They all tip at the middle of a pile.
  blending,  // A quarter of the ore is carried by the bucket to a fifth pile, and dug from there.
  anywhere,  // As much is carried between any two places on the four, so some is moved many times.
  mistakes,  // One tip in a hundred is first entered wrongly, and cancelled.
} routine;

static const char *const routine_names[] = {
    "standard", "one-spot", "blending", "anywhere", "mistakes"};

static int64_t days = max_days, moves;
static int64_t load_kg[max_days * loads_per_day];

// What the plant believes was fed on each day, from the digs' answers and their revisions alone.
static struct {
  int64_t tested_kg, untested_kg, gold_ug;
} fed[max_days];

static int64_t random_below(int64_t limit) {
  static uint64_t state = 1;
  state = state * 6364136223846793005u + 1442695040888963407u;
  return (int64_t)(state >> 33) % limit;
}

static stockpile_Point random_point(void) {
  int64_t x_mm = random_below(150000);
  return (stockpile_Point){.x_mm = x_mm, .y_mm = random_below(80000)};
}

static int64_t grade_of(int64_t load) { return load * 7919 % 9000; }

static void book(int64_t day, const stockpile_Estimate *estimate, int sign) {
  fed[day].tested_kg += sign * estimate->tested_kg;
  fed[day].untested_kg += sign * estimate->untested_kg;
  fed[day].gold_ug += sign * gold_ug(estimate);
}

static void move_ore(stockpile_Yard *yard, int64_t wanted_kg) {
  for (int misses = 0; wanted_kg > 0;) {
    stockpile_Move move = {.scoop = {.at = random_point(), .reach_mm = 3000, .kg = scoop_kg}};
    move.scoop.pile = random_below(piles);
    move.to_pile = routine == blending ? blending_pile : random_below(piles);
    move.to = random_point();
    stockpile_EstimateOrProblem moved = stockpile_Yard_record_move(yard, moves, &move);
    if (moved.kind == stockpile_EstimateOrProblem_failed) {
      CHECK(moved.failed.kind == stockpile_Problem_not_enough_ore && ++misses < 100000);
      continue;
    }

    moves++;
    wanted_kg -= scoop_kg;
  }
}

// Each day, the trucks tip and an earlier day's results arrive. Once the piles have built up, the
// loaders take as much as was tipped.
static int64_t run_day(stockpile_Yard *yard, int64_t day, int64_t digs) {
  int64_t wanted_kg = 0;
  for (int64_t load = day * loads_per_day; load < (day + 1) * loads_per_day; load++) {
    load_kg[load] = 120000 + random_below(60000);
    stockpile_Tip tip = {.load = load, .pile = load % piles, .at = random_point(), .kg = load_kg[load]};
    if (routine == one_spot) tip.at = (stockpile_Point){.x_mm = 75000, .y_mm = 40000};
    if (routine == mistakes && load % 100 == 0) {
      tip_and_cancel(yard, (stockpile_Tip){.load = load, .pile = 1, .at = tip.at, .kg = tip.kg * 10});
    }
    CHECK(stockpile_Yard_record_tip(yard, &tip).kind == stockpile_NothingOrProblem_ok);
    if (day >= build_up_days) wanted_kg += tip.kg;
  }

  if (routine == blending || routine == anywhere) move_ore(yard, wanted_kg / 4);

  for (int misses = 0; wanted_kg > 0;) {
    stockpile_Scoop scoop = {.at = random_point(), .reach_mm = 3000, .kg = scoop_kg};
    scoop.pile = routine == blending && random_below(4) == 0 ? blending_pile : random_below(piles);
    stockpile_EstimateOrProblem shown = stockpile_Yard_preview_dig(yard, &scoop);
    if (shown.kind == stockpile_EstimateOrProblem_failed) {
      CHECK(shown.failed.kind == stockpile_Problem_not_enough_ore && ++misses < 100000);
      continue;
    }

    stockpile_EstimateOrProblem dug = stockpile_Yard_record_dig(yard, digs++, day, &scoop);
    CHECK(dug.kind == stockpile_EstimateOrProblem_ok);
    CHECK(dug.ok.tested_kg == shown.ok.tested_kg && gold_ug(&dug.ok) == gold_ug(&shown.ok));
    CHECK(dug.ok.tested_kg + dug.ok.untested_kg == scoop_kg);
    book(day, &dug.ok, 1);
    wanted_kg -= scoop_kg;
  }

  int64_t first = (day - laboratory_days) * loads_per_day;
  for (int64_t load = first; first >= 0 && load < first + loads_per_day; load++) {
    stockpile_RevisionListOrProblem revised =
        stockpile_Yard_record_result(yard, load, day, grade_of(load));
    CHECK(revised.kind == stockpile_RevisionListOrProblem_ok);
    for (size_t i = 0; i < revised.ok.size; i++) {
      book(revised.ok.data[i].time, &revised.ok.data[i].before, -1);
      book(revised.ok.data[i].time, &revised.ok.data[i].after, 1);
    }
    stockpile_drop_RevisionList(&revised.ok);
  }
  return digs;
}

static void check_books(const stockpile_Yard *yard, int64_t digs) {
  int64_t untested_kg = 0, gold = 0, removed_kg = 0;
  for (int64_t load = 0; load < days * loads_per_day; load++) {
    stockpile_BalanceOrProblem balance = stockpile_Yard_load_balance(yard, load);
    CHECK(balance.kind == stockpile_BalanceOrProblem_ok);
    CHECK(balance.ok.remaining_kg + balance.ok.removed_kg == load_kg[load]);
    removed_kg += balance.ok.removed_kg;
    if (load / loads_per_day < days - laboratory_days) gold += load_kg[load] * grade_of(load);
    else untested_kg += load_kg[load];
  }
  CHECK(removed_kg == digs * scoop_kg);

  // All the gold and all the untested ore are in the mill's feed or in a pile.
  for (int64_t day = 0; day < days; day++) {
    stockpile_Estimate feed = stockpile_Yard_mill_feed(yard, day, day + 1);
    CHECK(feed.tested_kg == fed[day].tested_kg && feed.untested_kg == fed[day].untested_kg);
    CHECK(gold_ug(&feed) == fed[day].gold_ug);
    untested_kg -= feed.untested_kg;
    gold -= gold_ug(&feed);
  }
  for (int64_t pile = 0; pile <= blending_pile; pile++) {
    stockpile_EstimateOrProblem stock = stockpile_Yard_pile_estimate(yard, pile);
    CHECK(stock.kind == stockpile_EstimateOrProblem_ok);
    untested_kg -= stock.ok.untested_kg;
    gold -= gold_ug(&stock.ok);
  }
  CHECK(untested_kg == 0 && gold == 0);
}

static int64_t weight(const stockpile_Estimate *estimate) {
  return estimate->tested_kg + estimate->untested_kg;
}

// Writes off all that's left on each pile, and checks its account.
static void close_accounts(stockpile_Yard *yard, int64_t digs) {
  int64_t moved_kg = 0, milled_kg = 0;
  for (int64_t pile = 0; pile <= blending_pile; pile++) {
    stockpile_Survey survey = {.pile = pile, .reach_mm = INT64_MAX, .height_mm = 0};
    stockpile_EstimateOrProblem lost = stockpile_Yard_record_write_off(yard, pile, 0, &survey);
    CHECK(lost.kind == stockpile_EstimateOrProblem_ok);

    stockpile_AccountOrProblem answer = stockpile_Yard_pile_account(yard, pile);
    CHECK(answer.kind == stockpile_AccountOrProblem_ok);
    const stockpile_Account *account = &answer.ok;
    CHECK(weight(&account->written_off) == weight(&lost.ok) && weight(&account->remaining) == 0);
    CHECK(gold_ug(&account->tipped) + gold_ug(&account->moved_in) ==
          gold_ug(&account->moved_out) + gold_ug(&account->milled) + gold_ug(&lost.ok));
    moved_kg += weight(&account->moved_in);
    milled_kg += weight(&account->milled);
  }

  stockpile_Estimate feed = stockpile_Yard_mill_feed(yard, 0, days);
  CHECK(weight(&feed) == digs * scoop_kg && milled_kg == digs * scoop_kg);
  if (routine == blending) CHECK(moved_kg == moves * scoop_kg);
}

static void test_a_plant(void) {
  stockpile_Yard yard;
  stockpile_Yard_new(&yard);
  stockpile_PileSpec plan = {
      .cells_x = 150, .cells_y = 80, .cell_mm = 1000, .kg_per_m3 = 1800, .repose_degrees = 37};
  for (int64_t pile = 0; pile <= blending_pile; pile++) {
    CHECK(stockpile_Yard_add_pile(&yard, pile, &plan).kind == stockpile_NothingOrProblem_ok);
  }

  int64_t digs = 0;
  for (int64_t day = 0; day < days; day++) digs = run_day(&yard, day, digs);
  check_books(&yard, digs);
  close_accounts(&yard, digs);
  stockpile_drop_Yard(&yard);
  printf("%s, with %lld loads, %lld digs and %lld moves", routine_names[routine],
         (long long)days * loads_per_day, (long long)digs, (long long)moves);
}

int main(int argc, char **argv) {
  CHECK(argc == 3);
  while (strcmp(argv[1], routine_names[routine]) != 0) CHECK(routine++ < mistakes);
  days = atoi(argv[2]);
  CHECK(1 <= days && days <= max_days);

  test_a_plant();
  print_time();
}
