// liftcheck --step KG FILE
//
// Prints a result for each card on standard output, and each error on standard error.
import cli
import io
import system
import ./sheet
import ./weight

table Exit      | code: u8 {
  all_accepted  | 0
  some_rejected | 1
  cannot_read   | 2
  cannot_write  | 3
}

// Checks weightlifting attempt cards, and prints each athlete's total. A card is one line:
//
//   Ann Lee: 80+ 83>84- 84+ | 100+ 105>106>107+ .
//
// It has three snatches, a | and three clean and jerks. > is a change, + is a good lift, - is a
// miss, and . is an attempt that wasn't taken.
data Options {
  file: cli.FileOrDash,  // the cards, or - for standard input
  step: Text,            // the least that the weight must rise after a good lift, such as 1 or 2.5
}

Options is cli.Cli { file as "FILE", step as "-s --step KG" }

fn main() -> u8 {
  options = cli.read<Options>("liftcheck", reject_repeats: true) catch e { return cli.report(e) }
  step = weight.parse(options.step) else return cli.report(
    cli.invalid("liftcheck", "--step must be {system.unquoted_line(weight.description)}")
  )

  input = io.reader_or_stdin(options.file.path()).read_all() catch e {
    return io.report(Exit.cannot_read.code, "liftcheck: {e}")
  }

  outcomes = sheet.check(input, step)
  for outcome in outcomes {
    for error in outcome.errors(options.file.text()) { io.print_error(error) }
  }

  io.with_stdout(add => for outcome in outcomes { add("{outcome.summary()}\n") }) catch e {
    return io.report(Exit.cannot_write.code, "liftcheck: the results are incomplete: {e}")
  }

  is_any_rejected = outcomes.any(outcome => outcome.verdict is :rejected(_))
  if is_any_rejected { Exit.some_rejected.code } else { Exit.all_accepted.code }
}
