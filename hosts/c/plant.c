// A small caller. It reads a plant's journal from standard input, makes the call that each line
// stands for, and prints the answers. README.md lists the commands.
//
// It stops at the first line that it can't read, since the later ones would be booked to the wrong
// ore. It then exits with 1, as it does if an answer couldn't be written. A call that the library
// refuses is only reported.

#define _POSIX_C_SOURCE 200809L
#include "stockpile.h"

#include <errno.h>
#include <inttypes.h>
#include <stdio.h>
#include <stdlib.h>
#include <string.h>

enum { max_numbers = 9 };

static void print_refusal(const stockpile_Problem *problem) {
  stockpile_Text message = stockpile_Problem_message(problem);
  printf("refused: %.*s\n", (int)message.size, message.data);
  stockpile_drop_Text(&message);
}

static void print_estimate(const stockpile_Estimate *estimate) {
  stockpile_F64OrNone grade = stockpile_Estimate_grams_per_tonne(estimate);
  if (grade.is_some) {
    printf("%.2f g of gold in %" PRId64 " kg (%.2f g/t)", stockpile_Estimate_gold_grams(estimate),
           estimate->tested_kg, grade.value);
  } else {
    printf("no tested ore");
  }
  printf(", %" PRId64 " kg untested\n", estimate->untested_kg);
}

static void print_figure(const char *name, const stockpile_Estimate *estimate) {
  printf("  %s: ", name);
  print_estimate(estimate);
}

static void print_answer(stockpile_EstimateOrProblem answer) {
  if (answer.kind == stockpile_EstimateOrProblem_ok) print_estimate(&answer.ok);
  else print_refusal(&answer.failed);
}

static void print_outcome(stockpile_NothingOrProblem outcome) {
  if (outcome.kind == stockpile_NothingOrProblem_ok) puts("ok");
  else print_refusal(&outcome.failed);
}

static void print_revisions(stockpile_RevisionListOrProblem answer) {
  if (answer.kind != stockpile_RevisionListOrProblem_ok) {
    print_refusal(&answer.failed);
    return;
  }

  printf("digs revised: %zu\n", answer.ok.size);
  for (size_t i = 0; i < answer.ok.size; i++) {
    printf("  dig %" PRId64 " is now ", answer.ok.data[i].dig);
    print_estimate(&answer.ok.data[i].after);
  }
  stockpile_drop_RevisionList(&answer.ok);
}

static void print_part(int64_t load, int64_t kg, stockpile_IntOrNone grade_ppb) {
  printf("%" PRId64 " kg of load %" PRId64, kg, load);
  if (grade_ppb.is_some) printf(" at %.2f g/t\n", (double)grade_ppb.value / 1000);
  else puts(", untested");
}

static void print_origins(stockpile_OriginListOrProblem answer) {
  if (answer.kind != stockpile_OriginListOrProblem_ok) {
    print_refusal(&answer.failed);
    return;
  }

  printf("loads: %zu\n", answer.ok.size);
  for (size_t i = 0; i < answer.ok.size; i++) {
    const stockpile_Origin *origin = &answer.ok.data[i];
    printf("  ");
    print_part(origin->load, origin->kg, origin->grade_ppb);
  }
  stockpile_drop_OriginList(&answer.ok);
}

static stockpile_Point point_of(const int64_t *n) {
  return (stockpile_Point){.x_mm = n[0], .y_mm = n[1]};
}

static stockpile_Scoop scoop_of(const int64_t *n) {
  return (stockpile_Scoop){.pile = n[0], .at = point_of(n + 1), .reach_mm = n[3], .kg = n[4]};
}

static stockpile_Survey survey_of(const int64_t *n) {
  return (stockpile_Survey){
      .pile = n[0], .at = point_of(n + 1), .reach_mm = n[3], .height_mm = n[4]};
}

// Each command's function gets the numbers on its line. They're in the order of the table below.

static void run_pile(stockpile_Yard *yard, const int64_t *n) {
  stockpile_PileSpec plan = {
      .cells_x = n[1], .cells_y = n[2], .cell_mm = n[3], .kg_per_m3 = n[4], .repose_degrees = n[5]};
  print_outcome(stockpile_Yard_add_pile(yard, n[0], &plan));
}

static void run_tip(stockpile_Yard *yard, const int64_t *n) {
  stockpile_Tip tip = {.load = n[0], .pile = n[1], .at = point_of(n + 2), .kg = n[4]};
  print_outcome(stockpile_Yard_record_tip(yard, &tip));
}

static void run_cancel(stockpile_Yard *yard, const int64_t *n) {
  print_answer(stockpile_Yard_cancel_tip(yard, n[0], n[1]));
}

static void run_dig(stockpile_Yard *yard, const int64_t *n) {
  stockpile_Scoop scoop = scoop_of(n + 2);
  print_answer(stockpile_Yard_record_dig(yard, n[0], n[1], &scoop));
}

static void run_move(stockpile_Yard *yard, const int64_t *n) {
  stockpile_Move move = {.scoop = scoop_of(n + 1), .to_pile = n[6], .to = point_of(n + 7)};
  print_answer(stockpile_Yard_record_move(yard, n[0], &move));
}

static void run_writeoff(stockpile_Yard *yard, const int64_t *n) {
  stockpile_Survey survey = survey_of(n + 2);
  print_answer(stockpile_Yard_record_write_off(yard, n[0], n[1], &survey));
}

static void run_result(stockpile_Yard *yard, const int64_t *n) {
  print_revisions(stockpile_Yard_record_result(yard, n[0], n[1], n[2]));
}

static void run_withdraw(stockpile_Yard *yard, const int64_t *n) {
  print_revisions(stockpile_Yard_withdraw_result(yard, n[0], n[1]));
}

static void run_preview(stockpile_Yard *yard, const int64_t *n) {
  stockpile_Scoop scoop = scoop_of(n);
  print_answer(stockpile_Yard_preview_dig(yard, &scoop));
}

static void run_excess(stockpile_Yard *yard, const int64_t *n) {
  stockpile_Survey survey = survey_of(n);
  print_answer(stockpile_Yard_preview_write_off(yard, &survey));
}

static void run_stock(stockpile_Yard *yard, const int64_t *n) {
  print_answer(stockpile_Yard_pile_estimate(yard, n[0]));
}

static void run_loads(stockpile_Yard *yard, const int64_t *n) {
  print_origins(stockpile_Yard_pile_loads(yard, n[0]));
}

static void run_core(stockpile_Yard *yard, const int64_t *n) {
  stockpile_Point at = point_of(n + 1);
  stockpile_StratumListOrProblem answer = stockpile_Yard_core(yard, n[0], &at);
  if (answer.kind != stockpile_StratumListOrProblem_ok) {
    print_refusal(&answer.failed);
    return;
  }

  printf("layers: %zu\n", answer.ok.size);
  for (size_t i = answer.ok.size; i-- > 0;) {
    const stockpile_Stratum *layer = &answer.ok.data[i];
    printf("  %.2f to %.2f m: ", layer->bottom_mm / 1000, layer->top_mm / 1000);
    print_part(layer->load, layer->kg, layer->grade_ppb);
  }
  stockpile_drop_StratumList(&answer.ok);
}

static void run_account(stockpile_Yard *yard, const int64_t *n) {
  stockpile_AccountOrProblem answer = stockpile_Yard_pile_account(yard, n[0]);
  if (answer.kind != stockpile_AccountOrProblem_ok) {
    print_refusal(&answer.failed);
    return;
  }

  puts("for its whole life");
  print_figure("tipped", &answer.ok.tipped);
  print_figure("moved in", &answer.ok.moved_in);
  print_figure("moved out", &answer.ok.moved_out);
  print_figure("milled", &answer.ok.milled);
  print_figure("written off", &answer.ok.written_off);
  print_figure("remaining", &answer.ok.remaining);
}

static void run_balance(stockpile_Yard *yard, const int64_t *n) {
  stockpile_BalanceOrProblem answer = stockpile_Yard_load_balance(yard, n[0]);
  if (answer.kind != stockpile_BalanceOrProblem_ok) {
    print_refusal(&answer.failed);
    return;
  }

  printf("%" PRId64 " kg tipped, %" PRId64 " kg remaining, %" PRId64 " kg removed",
         answer.ok.tipped_kg, answer.ok.remaining_kg, answer.ok.removed_kg);
  printf(" (%" PRId64 " kg milled, %" PRId64 " kg written off)\n", answer.ok.milled_kg,
         answer.ok.written_off_kg);
}

static void run_origins(stockpile_Yard *yard, const int64_t *n) {
  print_origins(stockpile_Yard_dig_origins(yard, n[0]));
}

static void run_feed(stockpile_Yard *yard, const int64_t *n) {
  stockpile_Estimate feed = stockpile_Yard_mill_feed(yard, n[0], n[1]);
  print_estimate(&feed);
}

static void run_losses(stockpile_Yard *yard, const int64_t *n) {
  stockpile_Estimate losses = stockpile_Yard_losses(yard, n[0], n[1]);
  print_estimate(&losses);
}

static const struct {
  const char *name;
  int number_count;
  void (*run)(stockpile_Yard *yard, const int64_t *numbers);
} commands[] = {
    // Reports, which change the record.
    {"pile", 6, run_pile},
    {"tip", 5, run_tip},
    {"cancel", 2, run_cancel},
    {"dig", 7, run_dig},
    {"move", 9, run_move},
    {"writeoff", 7, run_writeoff},
    {"result", 3, run_result},
    {"withdraw", 2, run_withdraw},

    // Previews of a dig and a write-off.
    {"preview", 5, run_preview},
    {"excess", 5, run_excess},

    // Questions about a pile.
    {"stock", 1, run_stock},
    {"loads", 1, run_loads},
    {"core", 3, run_core},
    {"account", 1, run_account},

    // Questions about a load, a dig or a period.
    {"balance", 1, run_balance},
    {"origins", 1, run_origins},
    {"feed", 2, run_feed},
    {"losses", 2, run_losses},
};

// Returns false, having done nothing, if the line isn't a command and the numbers that it takes.
static bool run_line(stockpile_Yard *yard, char *line, size_t size) {
  static const char blanks[] = " \t\r\n";
  if (strlen(line) != size) return false;  // A zero byte would hide the rest of the line.
  if (line[size - 1] != '\n') return false;  // It may have been cut short, even within a number.

  line[strcspn(line, "#")] = '\0';
  const char *name = strtok(line, blanks);
  if (!name) return true;

  int64_t numbers[max_numbers];
  int count = 0;
  for (char *word, *end; (word = strtok(NULL, blanks));) {
    if (count == max_numbers) return false;
    errno = 0;
    numbers[count++] = strtoll(word, &end, 10);
    if (errno || *end) return false;
  }

  for (size_t i = 0; i < sizeof commands / sizeof *commands; i++) {
    if (strcmp(name, commands[i].name) != 0 || count != commands[i].number_count) continue;
    printf("%s %" PRId64 ": ", name, numbers[0]);
    commands[i].run(yard, numbers);
    return true;
  }
  return false;
}

int main(void) {
  stockpile_Yard yard;
  stockpile_Yard_new(&yard);

  int status = 0;
  char *line = NULL;
  size_t capacity = 0;
  ssize_t size;
  for (long number = 1; (size = getline(&line, &capacity, stdin)) != -1; number++) {
    if (run_line(&yard, line, (size_t)size)) continue;
    fprintf(stderr, "can't read line %ld\n", number);
    status = 1;
    break;
  }

  // getline can run out of memory without marking the stream, so this asks whether it got to the end.
  if (ferror(stdin) || (size == -1 && !feof(stdin)) || fflush(stdout) != 0 || ferror(stdout)) {
    perror("plant");
    status = 1;
  }

  free(line);
  stockpile_drop_Yard(&yard);
  return status;
}
