// The ways that a call can be refused.

part of stockpile

// Why a call was refused. A call that's refused changes nothing. A problem's place here is its
// number in C, so a new one goes last.
pub type Problem =
  | bad_pile_spec
  | bad_weight
  | bad_reach
  | bad_grade
  | off_the_pile
  | unknown_pile
  | unknown_load
  | unknown_dig
  // Each of these three is exactly a report that was accepted before, and is safe to ignore.
  | duplicate_pile
  | duplicate_load
  | duplicate_dig
  // This holds the kilograms that are in reach.
  | not_enough_ore(Int)
  // The load has a result or a withdrawal that was issued later.
  | outdated_result
  // The load has one that was issued at the same time, and says something else.
  | conflicting_result
  // Each of these three has a number that was used for something different, and isn't on record.
  | conflicting_pile
  | conflicting_load
  | conflicting_dig
  // These four are as for a dig.
  | duplicate_move
  | conflicting_move
  | duplicate_write_off
  | conflicting_write_off
  | bad_height
  // These two are as for a dig.
  | duplicate_cancellation
  | conflicting_cancellation
  // Some of the load has been milled or written off, so its tip can't be cancelled.
  | ore_already_removed
  // Nor can it once some has been moved to another pile, even if that has come back.
  | ore_already_moved

// Says what went wrong, for an operator or a log.
export fn Problem.message(self) -> Text {
  match self {
    :bad_pile_spec => "the pile's size, density or angle of repose is out of range"
    :bad_weight => "the weight is out of range"
    :bad_reach => "the reach is negative"
    :bad_grade => "the grade is negative, or richer than pure gold"
    :off_the_pile => "that point is outside the pile's grid"
    :unknown_pile => "there's no such pile"
    :unknown_load => "no such load has been tipped"
    :unknown_dig => "no such dig has been recorded"
    :duplicate_pile => "that pile already exists"
    :duplicate_load => "that load has already been tipped"
    :duplicate_dig => "that dig has already been recorded"
    :not_enough_ore(kg) => "only {kg} kg is in reach"
    :outdated_result => "that load has a later report from the laboratory"
    :conflicting_result => "that load has a different report from the laboratory with the same time"
    :conflicting_pile => "that number was used for a different pile"
    :conflicting_load => "that number was used for a different load"
    :conflicting_dig => "that number was used for a different dig"
    :duplicate_move => "that move has already been recorded"
    :conflicting_move => "that number was used for a different move"
    :duplicate_write_off => "that write-off has already been recorded"
    :conflicting_write_off => "that number was used for a different write-off"
    :bad_height => "the height is negative"
    :duplicate_cancellation => "that cancellation has already been recorded"
    :conflicting_cancellation => "that number was used for a different cancellation"
    :ore_already_removed => "some of that load has already been milled or written off"
    :ore_already_moved => "some of that load has already been moved to another pile"
  }
}
