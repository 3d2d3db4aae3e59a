// icecross: reads ice radar surveys, and finds each line's timing offset from where lines cross.
import cli
import io
import system
import ./comparison
import ./old_format { OldFormat }
import ./raw_csv
import ./survey { Sample }

// Reads ice radar surveys, and finds each line's timing offset from where lines cross.
type Command =
  | pack(csv: cli.File, Pack)  // pack a CSV of x_m, y_m and delay_ns with the old C module
  | dump(file: cli.File)       // print a survey file's raw values as CSV
  | compare(files: Files)      // check that the old and new readers give the same raw values

type Files = List<cli.File> where it.size > 0

data Pack {
  out: cli.File,  // the survey file to write
}

Command is cli.Cli
Pack is cli.Cli { out as "--out FILE" }

table Cause   | exit_code: u8 {
  bad_data    | 1
  bad_request | 2
  lost_output | 3
}

type Failure { cause: Cause, message: Text }

fn bad_data(file: cli.File, reason: Str) -> Failure {
  Failure { cause: :bad_data, message: "{file.text()}: {reason}" }
}

fn unreadable(e: io.Error) -> Failure { Failure { cause: :bad_request, message: "{e.unquoted()}" } }

fn lost_output(e: io.Error) -> Failure {
  Failure { cause: :lost_output, message: "couldn't write the output: {e.unquoted()}" }
}

fn read_input(file: cli.File) -> List<u8> {
  io.read(file.path()) catch e { fail unreadable(e) }
}

fn refuse_to_overwrite(input: cli.File, output: Path) {
  is_same = io.is_same_file(input.path(), output) catch e { fail unreadable(e) }
  if is_same {
    fail Failure { cause: :bad_request, message: "{input.text()}: the output would replace it" }
  }
}

fn pack(input: cli.File, out: Path) {
  refuse_to_overwrite(input, out)
  text = read_input(input).into_text() else fail bad_data(input, "it isn't UTF-8")
  samples = raw_csv.parse(text) catch e { fail bad_data(input, "{e}") }
  packed = OldFormat.pack(old_format.flatten(samples)) catch e { fail bad_data(input, e.reason) }
  io.save(out, packed) catch e { fail lost_output(e) }
}

fn dump(file: cli.File) {
  bytes = read_input(file)
  samples = survey.read(bytes) catch damage { fail bad_data(file, damage.message) }
  io.with_stdout(add => {
    add(raw_csv.header)
    for sample in samples { add(raw_csv.row(sample)) }
  }) catch e {
    fail lost_output(e)
  }
}

// Goes on past a damaged file or a difference, so that one run shows them all.
fn compare(files: [cli.File]) {
  var problem_count = 0
  for file in files {
    bytes = read_input(file)
    verdict = describe_agreement(comparison.read_with_both(bytes)) catch problem {
      problem_count += 1
      problem.message()
    }

    io.write_stdout("{file.text()}: {verdict}\n") catch e { fail lost_output(e) }
  }

  if problem_count > 0 {
    message = "{problem_count} of {files.size.with_noun("file", "files")} failed the comparison"
    fail Failure { cause: :bad_data, message }
  }
}

fn describe_agreement(samples: [Sample]) -> Text {
  missing = samples.count(sample => sample.delay is none)
  "the readers agree on {samples.size.with_noun("sample", "samples")}, {missing} with no echo"
}

fn run(command: Command) {
  match command {
    :pack(input, options) => pack(input, options.out.path())
    :dump(file) => dump(file)
    :compare(files) => compare(files)
  }
}

fn main() -> u8 {
  command = cli.read<Command>("icecross") catch e { return cli.report(e) }
  run(command) catch failure {
    return io.report(failure.cause.exit_code, "icecross: {system.unquoted_line(failure.message)}")
  }

  0
}
