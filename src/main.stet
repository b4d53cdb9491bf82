// The command. Only this module reads or writes anything.
import cli
import io
import system
import ./field { Field }
import ./metres { Step }
import ./picture
import ./plan { Plan }
import ./plan_picture
import ./report
import ./survey { Survey }

type Seconds = Int where it >= 1
type Stakes = Int where it >= 1

// Shows where a tethered goat can graze, and whether the garden is safe.
data Options {
  field: cli.FileOrDash,  // the stake, rope, obstacles and beds, or - for standard input
  out: cli.File?,         // save the picture here. Without this, it's printed
  rope: Text?,            // try this many metres of rope, in place of the field's
  step: Text?,            // suggest ropes in whole steps of this many metres, such as 0.5
  seconds: Seconds?,      // how long the animation lasts
  corners: Bool,          // list each catch and release
  plan: Stakes?,          // choose up to this many stakes in the paddock, one after another
} where plan is none or not corners, "--corners can't go with --plan"

Options is cli.Cli {
  field as "FIELD",
  out as "-o --out",
  rope as "--rope METRES",
  step as "--step METRES",
  plan as "--plan N"
}

table Trouble | exit_code: u8 {
  bad_field   | 1
  bad_command | 2
  lost_output | 3
}

data Failure { trouble: Trouble, message: Text }

// `source` is the file that the bytes came from, if that's known.
data Input { bytes: List<u8>, source: io.Stat? }

fn read_input(path: Path?) -> Input {
  if path is some(named) {
    return Input { bytes: io.reader(named).read_all(), source: io.stat(named) }
  }

  redirected = io.open_stdin() else return Input { bytes: io.read_stdin(), source: none }
  Input { bytes: redirected.read_all(), source: redirected.stat() }
}

fn read_field(input: Input) -> Field {
  text = input.bytes.utf8()
    else fail Failure { trouble: :bad_field, message: "the field isn't UTF-8" }
  Field.read(text) catch mistake {
    place = if mistake.line is some(line) { "line {line}: " } else { "" }
    fail Failure { trouble: :bad_field, message: place + mistake.message }
  }
}

fn refuse_to_overwrite(input: Input, out: cli.File?) {
  (some(source), some(output)) = (input.source, out) else return
  existing = io.stat(output.path()) catch e {
    fail Failure { trouble: :lost_output, message: "{e}" }
  }

  if existing is some(target) and target.is_same_file(source) {
    fail Failure { trouble: :bad_command, message: "--out is the field's own file" }
  }
}

// The report goes to standard error when the picture is printed, so that the two don't mix.
fn deliver(svg: Str, words: Str, out: cli.File?) {
  {
    io.save_or_print(out?.path(), add => add(svg))
    if out is not none { io.with_stdout(add => add(words)) }
  } catch e {
    fail Failure { trouble: :lost_output, message: "{e}" }
  }

  if out is none and Stderr.write(words) is :failed(_) {
    fail Failure { trouble: :lost_output, message: "the report couldn't be written" }
  }
}

fn read_step(word: Text?) -> Step {
  given = word else return metres.centimetre
  metres.read_step(given) else fail Failure {
    trouble: :bad_command,
    message: "--step takes metres, in whole centimetres from 0.01 to 100",
  }
}

fn run(options: Options) {
  step = read_step(options.step)
  input = read_input(options.field.path()) catch e {
    fail Failure { trouble: :bad_command, message: "{e}" }
  }

  var field = read_field(input)
  refuse_to_overwrite(input, options.out)
  if options.rope is some(word) {
    field.rope = metres.read_length(word) else fail Failure {
      trouble: :bad_command,
      message: "--rope takes metres, from 0.001 to 1000000",
    }
  }

  seconds = options.seconds.map(whole => F64(whole))
  if options.plan is some(wanted) {
    plan = Plan.new(field, wanted, step) catch bad {
      fail Failure { trouble: :bad_field, message: bad.message }
    }

    deliver(plan_picture.draw(plan, seconds), report.write_plan(plan), options.out)
  } else {
    survey = Survey.new(field, step)
    words = report.write(survey, lists_corners: options.corners)
    deliver(picture.draw(survey, seconds), words, options.out)
  }
}

fn main() -> u8 {
  options = cli.read<Options>("goat") catch e { return cli.report(e) }
  run(options) catch failure {
    return io.report(failure.trouble.exit_code, "goat: {system.unquoted_line(failure.message)}")
  }

  0
}
