// liftcheck --step KG [--places] FILE
//
// Prints a result for each card on standard output, and each error on standard error.
import cli
import io
import system
import ./sheet { Sheet }
import ./standings
import ./weight
import ./wording

table Exit      | code: u8 {
  all_accepted  | 0
  some_rejected | 1
  cannot_read   | 2
  cannot_write  | 3
}

// Checks weightlifting attempt cards, and prints each athlete's total. A card is one line:
//
//   Ann Lee: 80+ 83>84- 84+ | 100+ 105>106>107+ .
//
// It has three snatches, a | and three clean and jerks. > is a change, + is a good lift, - is a
// miss, and . is an attempt that wasn't taken.
//
// A heading, such as [Women 59 kg] on a line of its own, starts a group of that weight class. With
// --places, each class is placed by total, by snatch and by clean and jerk, as in:
//
//   1. Ann Lee: 191 (snatch 84 place 2, clean and jerk 107 place 1)
//
// A tie goes to whoever got there first.
//
// A # starts a note, unless it has a digit (0 to 9) straight after it and no | anywhere before it
// on the line. The note runs from the first # that starts one to the end of the line, and is never
// checked or printed:
//
//   Bo Kim: 90- 90- 90- | . . .  # withdrew, elbow
//
// A note can also follow a heading, or have a line to itself, so # and a space strike out a line.
// Any other # is an ordinary character, as in Ann Lee #12.
data Options {
  file: cli.FileOrDash,  // the cards, or - for standard input
  step: Text,            // the least that the weight must rise after a good lift, such as 1 or 2.5
  places: Bool,          // list the athletes by class, with their places
}

Options is cli.Cli { file as "FILE", step as "-s --step KG" }

fn main() -> u8 {
  // What's checked is all that was read, with the step that was asked for.
  claim before sheet.check(cards, rise) {
    (any io.Reader.read_all returned contents { contents == cards })
      and any cli.read<Options>(_, _, _, _, _) returned given {
        weight.grams(given.step) == rise.units
      }
  }

  // It's never left unchecked, and with no check there's no 0 or 1, apart from the 0 of --help.
  claim after io.Reader.read_all returned _ { sheet.check called }
  claim if result <= 1 {
    sheet.check called or cli.read<Options>(_, _, _, _, _) failed _
  }

  // What's printed is what came of that check, and it's printed once.
  claim before print_results(printed, _) {
    last sheet.check returned checked and checked == printed
  }

  // It's placed just if that was asked for.
  claim before print_results(_, with_places) {
    any cli.read<Options>(_, _, _, _, _) returned given { given.places == with_places }
  }

  claim print_results.calls.size <= 1
  claim never uses Stdout except [print_results, cli.read, cli.report]

  // After a check, the exit code says whether the results were lost, or else a card was rejected.
  claim (result == 3) == print_results failed _
  claim after sheet.check(_, _) returned _ { print_results called }
  claim every print_results(printed, _) returned _ {
    result
      == if every outcome in printed.outcomes { outcome.verdict is :scored(_) } { 0 } else { 1 }
  }

  options = cli.read<Options>("liftcheck", reject_repeats: true) catch e { return cli.report(e) }
  step = weight.parse(options.step) else return cli.report(
    cli.invalid("liftcheck", "--step must be {system.unquoted_line(weight.description)}")
  )

  input = io.reader_or_stdin(options.file.path()).read_all() catch e {
    return io.report(Exit.cannot_read.code, "liftcheck: {e}")
  }

  checked = sheet.check(input, step)
  for outcome in checked.outcomes {
    for error in wording.errors(outcome, options.file.text()) { io.print_error(error) }
  }

  print_results(checked, options.places) catch e {
    return io.report(Exit.cannot_write.code, "liftcheck: the results are incomplete: {e}")
  }

  is_any_rejected = checked.outcomes.any(outcome => outcome.verdict is :rejected(_))
  if is_any_rejected { Exit.some_rejected.code } else { Exit.all_accepted.code }
}

fn print_results(checked: Sheet, with_places: Bool) {
  claim if succeeds {
    if with_places {
      io.printed() == standings.report(checked).bytes
    } else {
      io.printed() == checked.outcomes.flat_map(outcome => "{wording.summary(outcome)}\n".bytes)
    }
  }

  if with_places {
    report = standings.report(checked)
    io.with_stdout(add => add(report))
  } else {
    io.with_stdout(add => for outcome in checked.outcomes { add("{wording.summary(outcome)}\n") })
  }
}
