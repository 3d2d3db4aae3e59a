// icecross: reads ice radar surveys, and finds each line's timing offset from where lines cross.
import cli
import io
import system
import ./analysis { Analysis }
import ./archive { Archive, FileList, LineArgument }
import ./comparison
import ./failure { Failure, bad_data, lost_output }
import ./input_file
import ./no_data { Marker }
import ./old_format { OldFormat }
import ./places { VoteDistance }
import ./raw_csv
import ./reports { Report, ThicknessOptions }
import ./survey { Sample }
import ./thickness { Speed }
import ./track { MaxGap }
import ./vote { MinVotes, Offset, Rules, Tolerance }

// Reads ice radar surveys, and finds each line's timing offset from where lines cross.
type Command =
  | pack(csv: cli.File, Pack)  // pack a CSV of x_m, y_m and delay_ns with the old C module
  | dump(file: cli.File)       // print a survey file's raw values as CSV
  | compare(files: Files)      // check that the old and new readers give the same raw values
  | correct(Correct)           // choose each line's offset, and report thicknesses and crossings

type Files = List<cli.File> where it.size > 0

data Pack {
  out: cli.File,  // the survey file to write
}

data Correct {
  lines: List<LineArgument>,
  offsets: List<Offset>,  // a known offset; repeat it for each, including 0
  tolerance: Tolerance,  // how far two corrected delays may differ and still agree
  max_gap: MaxGap?,  // take no evidence from between samples that are further apart
  vote_distance: VoteDistance = places.default_distance,  // crossings this close share one vote
  min_votes: MinVotes = 1,  // choose no offset on fewer votes than this
  speed: Speed = 168.5,  // of radio waves in the ice, in meters a microsecond
  no_data: Marker?,  // fill thickness.csv's empty cells with this, such as -9999 or NaN
  reports: cli.File,  // the folder for the reports
} where not offsets.is_empty(), "--offset is needed"

Command is cli.Cli
Pack is cli.Cli { out as "--out FILE" }

Correct is cli.Cli {
  offsets as "--offset NS",
  tolerance as "--tolerance NS",
  max_gap as "--max-gap METERS",
  vote_distance as "--vote-distance METERS",
  min_votes as "--min-votes N",
  no_data as "--no-data MARKER",
  reports as "--reports FOLDER"
}

fn pack(input: cli.File, out: Path) {
  input_file.refuse_to_overwrite(input, out)
  text = input_file.contents(input).into_text() else fail bad_data(input, "it isn't UTF-8")
  samples = raw_csv.parse(text) catch e { fail bad_data(input, "{e}") }
  packed = OldFormat.pack(old_format.flatten(samples)) catch e { fail bad_data(input, e.reason) }
  io.save(out, packed) catch e { fail lost_output(e) }
}

fn dump(file: cli.File) {
  bytes = input_file.contents(file)
  samples = survey.read(bytes) catch damage { fail bad_data(file, damage.message) }
  io.with_stdout(add => {
    add(raw_csv.header)
    for sample in samples { add(raw_csv.row(sample)) }
  }) catch e {
    fail lost_output(e)
  }
}

// Goes on past a damaged file or a difference, so that one run shows them all.
fn compare(files: [cli.File]) {
  var problem_count = 0
  for file in files {
    bytes = input_file.contents(file)
    verdict = describe_agreement(comparison.read_with_both(bytes)) catch problem {
      problem_count += 1
      problem.message()
    }

    name = system.unquoted_line(file.text())
    io.write_stdout("{name}: {verdict}\n") catch e { fail lost_output(e) }
  }

  if problem_count > 0 {
    message = "{problem_count} of {files.size.with_noun("file", "files")} failed the comparison"
    fail Failure { cause: :bad_data, message }
  }
}

fn describe_agreement(samples: [Sample]) -> Text {
  missing = samples.count(sample => sample.delay is none)
  "the readers agree on {samples.size.with_noun("sample", "samples")}, {missing} with no echo"
}

// The old reports are removed first and lines.csv is saved last, so the folder never mixes two
// runs, and has all of the reports if it has that one.
fn save_reports(analysis: Analysis, options: ThicknessOptions, path: Path) {
  folder = io.Folder.open_or_create(path)
  _lock = folder.lock()
  for report in Report.all { folder.remove(report.file_name) }
  for report in [Report.thickness, :crossings, :campaigns, :lines] {
    folder.save_with(report.file_name, add => report.write(analysis, options, add))
  }
}

fn correct(options: Correct) {
  claim before Analysis.new(_, used, max_gap, distance, _) {
    used.offsets == options.offsets
      and used.tolerance == options.tolerance
      and used.min_votes == options.min_votes
      and max_gap == options.max_gap
      and distance == options.vote_distance
  }

  // No recording is evidence twice.
  claim before Analysis.new(sources, _, _, _, _) {
    every later, source in sources {
      every earlier in 0..later { sources[earlier].samples != source.samples }
    }
  }

  // No untrusted line is in two campaigns.
  claim before Analysis.new(sources, _, _, _, _) {
    every source in sources { source.conflict() is none }
  }

  // Nothing is written until the readers have agreed on every line.
  claim before Analysis.new(sources, _, _, _, _) {
    every source in sources {
      any comparison.read_with_both(_) returned agreed { agreed == source.samples }
    }
  }

  claim before save_reports(saved, _, _) {
    comparison.read_with_both never failed
      and any Analysis.new returned made { identical(made, saved) }
  }

  claim before comparison.read_with_both(_) { save_reports never called }
  claim never uses files except [files.read, save_reports]

  named = FileList(options.lines)
  folder = options.reports.path()
  for input in named.inputs {
    for report in Report.all {
      input_file.refuse_to_overwrite(input.file, "{folder}/{report.file_name}")
    }
  }

  rules = Rules {
    offsets: options.offsets,
    tolerance: options.tolerance,
    min_votes: options.min_votes,
  }

  Archive { lines, copies } = named.read()
  analysis =
    Analysis.new(lines, rules, options.max_gap, options.vote_distance, named.campaign_names)
  for_thickness = ThicknessOptions { speed: options.speed, marker: options.no_data }
  save_reports(analysis, for_thickness, folder) catch e { fail lost_output(e) }
  summary = reports.summary(analysis, copies, for_thickness)
  io.write_stdout(summary) catch e { fail lost_output(e) }
}

fn run(command: Command) {
  match command {
    :pack(input, options) => pack(input, options.out.path())
    :dump(file) => dump(file)
    :compare(files) => compare(files)
    :correct(options) => correct(options)
  }
}

fn main() -> u8 {
  command = cli.read<Command>("icecross") catch e { return cli.report(e) }
  run(command) catch failure {
    return io.report(failure.cause.exit_code, "icecross: {system.unquoted_line(failure.message)}")
  }

  0
}
