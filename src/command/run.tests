// Helpers for the tests in this folder, which run the real main on a simulated machine.
import server/scenarios { CommandResult, run_command }
import ../main

// Plays the scene on a machine that has these cards in the file `cards`.
pub fn with_cards(cards: Str, scene: fn()) {
  scenarios.run(main.main, autostart: false, files: [("cards", cards)], scene)
}

pub fn run_on(cards: Str, arguments: Str = "--step 1 cards") -> CommandResult {
  var result = CommandResult {}
  with_cards(cards, () => { result = run_command(arguments) })
  result
}

// Expects exactly these results, and one line of standard error that starts with each of `errors`.
pub fn expect_results(cards: Str, results: Str, errors: [Str] = [], step: Str = "1") {
  result = run_on(cards, "--step {step} cards")
  expect result.stdout == results
  expect_errors(result, errors)
}

// The same for --places, which has to give the same errors and exit code as a run without it.
pub fn expect_places(cards: Str, places: Str, errors: [Str] = [], step: Str = "1") {
  plain = run_on(cards, "--step {step} cards")
  expect_errors(plain, errors)
  expect run_on(cards, "--step {step} --places cards") == CommandResult { ..plain, stdout: places }
}

fn expect_errors(result: CommandResult, starts: [Str]) {
  expect result.exit_code == if starts.is_empty() { 0 } else { 1 }

  errors = result.stderr.lines()
  expect errors.size == starts.size
  for at, start in starts { expect errors[at].first_bytes(start.size) == start }
}
