// Tests that several threads can read one yard at once, and each get what a lone caller would.

#include "check.h"
#include "stockpile.h"

#include <pthread.h>
#include <stdio.h>
#include <stdlib.h>

enum { loads = 40, readers = 4, rounds = 200 };

static stockpile_Yard yard;
static uint64_t alone[loads];

static stockpile_Scoop scoop_at(int64_t n) {
  stockpile_Point at = {.x_mm = n * 700 % 10000, .y_mm = n * 1900 % 10000};
  return (stockpile_Scoop){.pile = 1, .at = at, .reach_mm = 3000, .kg = 10000};
}

// Returns a checksum of the answers about one load, the dig with its number and their place.
static uint64_t read_about(int64_t n) {
  stockpile_Scoop scoop = scoop_at(n);
  stockpile_EstimateOrProblem shown = stockpile_Yard_preview_dig(&yard, &scoop);
  stockpile_OriginListOrProblem origins = stockpile_Yard_dig_origins(&yard, n);
  stockpile_StratumListOrProblem core = stockpile_Yard_core(&yard, 1, &scoop.at);
  CHECK(shown.kind == stockpile_EstimateOrProblem_ok);
  CHECK(origins.kind == stockpile_OriginListOrProblem_ok);
  CHECK(core.kind == stockpile_StratumListOrProblem_ok);

  uint64_t sum = shown.ok.gold_ug.low * 31 + stockpile_Yard_mill_feed(&yard, 0, n).gold_ug.low;
  for (size_t i = 0; i < origins.ok.size; i++) sum = sum * 31 + (uint64_t)origins.ok.data[i].kg;
  for (size_t i = 0; i < core.ok.size; i++) sum = sum * 31 + (uint64_t)core.ok.data[i].kg;

  stockpile_Survey survey = {.pile = 1, .at = scoop.at, .reach_mm = 1000, .height_mm = 500};
  stockpile_EstimateOrProblem excess = stockpile_Yard_preview_write_off(&yard, &survey);
  stockpile_AccountOrProblem account = stockpile_Yard_pile_account(&yard, 1);
  CHECK(excess.kind == stockpile_EstimateOrProblem_ok);
  CHECK(account.kind == stockpile_AccountOrProblem_ok);
  sum = (sum * 31 + excess.ok.gold_ug.low) * 31 + account.ok.milled.gold_ug.low;

  stockpile_drop_OriginList(&origins.ok);
  stockpile_drop_StratumList(&core.ok);
  return sum;
}

static void *keep_reading(void *unused) {
  for (int64_t n = 0; n < rounds * loads; n++) CHECK(read_about(n % loads) == alone[n % loads]);
  return unused;
}

int main(void) {
  stockpile_Yard_new(&yard);
  stockpile_PileSpec plan = {
      .cells_x = 10, .cells_y = 10, .cell_mm = 1000, .kg_per_m3 = 1800, .repose_degrees = 37};
  CHECK(stockpile_Yard_add_pile(&yard, 1, &plan).kind == stockpile_NothingOrProblem_ok);
  for (int64_t n = 0; n < loads; n++) {
    stockpile_Scoop scoop = scoop_at(n);
    stockpile_Tip tip = {.load = n, .pile = 1, .at = scoop.at, .kg = 90000};
    CHECK(stockpile_Yard_record_tip(&yard, &tip).kind == stockpile_NothingOrProblem_ok);
    CHECK(stockpile_Yard_record_dig(&yard, n, n, &scoop).kind == stockpile_EstimateOrProblem_ok);
    stockpile_RevisionListOrProblem revised = stockpile_Yard_record_result(&yard, n, n, 100 * n);
    CHECK(revised.kind == stockpile_RevisionListOrProblem_ok);
    stockpile_drop_RevisionList(&revised.ok);
  }
  for (int64_t n = 0; n < loads; n++) alone[n] = read_about(n);

  pthread_t threads[readers];
  for (int i = 0; i < readers; i++) CHECK(pthread_create(&threads[i], NULL, keep_reading, NULL) == 0);
  for (int i = 0; i < readers; i++) CHECK(pthread_join(threads[i], NULL) == 0);
  stockpile_drop_Yard(&yard);
}
