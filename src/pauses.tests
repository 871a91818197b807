// Makes something happen in the middle of a command, for the tests that run `main`.
import sim
import server/scenarios

// This is past the end of the longest command in these tests, a run of three folders that takes
// between 450 and 500 operations. `pause_anywhere` fails if a command outgrows it.
const last_operation = 500

// Calls `work`, and calls `meanwhile` just before the program's file operation of this number.
// Returns both results. The second is none if `work` ended before then.
pub fn pause_at<A, B>(
  operation: Int,
  work: concurrent fn() -> A,
  meanwhile: concurrent fn() -> B,
) -> (A, B?) {
  sim.pause_at_file_operation(operation, 1m, work, _ => meanwhile())
}

// The same at every one of the operations, each in a run of the test of its own.
pub fn pause_anywhere<A, B>(
  work: concurrent fn() -> A,
  meanwhile: concurrent fn() -> B,
) -> (A, B?) {
  operation = each(1..=last_operation)
  results = pause_at(operation, work, meanwhile)
  if operation == last_operation { expect results.1 is none }  // So no operation is left out.
  results
}
