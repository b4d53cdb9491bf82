// The command. Only this module reads or writes anything.
import cli
import io
import system
import ./field { Field }
import ./metres
import ./picture
import ./report
import ./survey { Survey }

type Seconds = Int where it >= 1

// Shows where a tethered goat can graze, and whether the garden is safe.
data Options {
  field: cli.FileOrDash,  // the stake, rope, obstacles and beds, or - for standard input
  out: cli.File?,         // save the picture here. Without this, it's printed
  rope: Text?,            // try this many metres of rope, in place of the field's
  seconds: Seconds?,      // how long the animation lasts
  corners: Bool,          // list each catch and release
}

Options is cli.Cli { field as "FIELD", out as "-o --out", rope as "--rope METRES" }

table Trouble | exit_code: u8 {
  bad_field   | 1
  bad_command | 2
  lost_output | 3
}

data Failure { trouble: Trouble, message: Text }

fn read_field(file: cli.FileOrDash) -> Field {
  bytes = io.reader_or_stdin(file.path()).read_all() catch e {
    fail Failure { trouble: :bad_command, message: "{e}" }
  }

  text = bytes.utf8() else fail Failure { trouble: :bad_field, message: "the field isn't UTF-8" }
  Field.read(text) catch mistake {
    place = if mistake.line is some(line) { "line {line}: " } else { "" }
    fail Failure { trouble: :bad_field, message: place + mistake.message }
  }
}

fn refuse_to_overwrite(field: cli.FileOrDash, out: cli.File?) {
  (some(input), some(output)) = (field.file(), out) else return
  is_same = io.is_same_file(input.path(), output.path()) catch e {
    fail Failure { trouble: :bad_command, message: "{e}" }
  }

  if is_same {
    fail Failure { trouble: :bad_command, message: "--out is the field's own file" }
  }
}

// The report goes to standard error when the picture is printed, so that the two don't mix.
fn deliver(svg: Str, words: Str, out: cli.File?) {
  io.save_or_print(out?.path(), add => add(svg))
  if out is none { io.print_error(words.trim_end()) } else { io.with_stdout(add => add(words)) }
}

fn run(options: Options) {
  var field = read_field(options.field)
  refuse_to_overwrite(options.field, options.out)
  if options.rope is some(word) {
    field.rope = metres.read_length(word) else fail Failure {
      trouble: :bad_command,
      message: "--rope takes metres, from 0.001 to 1000000",
    }
  }

  survey = Survey.new(field)
  words = report.write(survey, lists_corners: options.corners)
  deliver(
    picture.draw(survey, options.seconds.map(whole => F64(whole))),
    words,
    options.out,
  ) catch e {
    fail Failure { trouble: :lost_output, message: "{e}" }
  }
}

fn main() -> u8 {
  options = cli.read<Options>("goat") catch e { return cli.report(e) }
  run(options) catch failure {
    return io.report(failure.trouble.exit_code, "goat: {system.unquoted_line(failure.message)}")
  }

  0
}
