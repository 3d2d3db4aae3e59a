// Runs the real main on a simulated machine, with the real C module, and reads what it saved.
import server/scenarios { CommandResult, read_file, run_command, write_file }
import ../main
import ../raw_csv
import ../reports { Report }

pub fn with_tool(scene: fn()) { scenarios.run(main.main, autostart: false, scene) }

// Packs a survey file from rows such as "0,0,1000", with spaces between them.
pub fn pack_line(name: Str, rows: Str) {
  write_file("rows.csv", raw_csv.header + rows.replace(" ", "\n"))
  expect run_command("pack rows.csv --out {name}") == CommandResult {}
}

pub fn correct_command(
  arguments: Str,
  offsets: [Int] = [0, 400],
  tolerance: Int = 50,
  reports: Str = "out",
) -> Text {
  listed = offsets.map(offset => "--offset {offset}").join(" ")
  "correct {listed} --tolerance {tolerance} --reports {reports} {arguments}"
}

pub fn run_correct(
  arguments: Str,
  offsets: [Int] = [0, 400],
  tolerance: Int = 50,
  reports: Str = "out",
) -> CommandResult {
  run_command(correct_command(arguments, offsets, tolerance, reports))
}

pub fn saved_report(name: Str) -> Text? { read_file("out/{name}") }

pub fn saved_reports() -> List<Text?> { Report.all.map(report => saved_report(report.file_name)) }

// The report's rows, without its header.
pub fn report_rows(name: Str) -> List<Text> {
  report = saved_report(name) else panic("it was written")
  report.lines()[1..].map(row => Text(row))
}

// The cell under this heading in each row of a report that has no quotes.
pub fn column(name: Str, heading: Str) -> List<Text> {
  report = saved_report(name) else panic("it was written")
  at = report.lines()[0].split(',').list().find(heading) else panic("there's no such column")
  report_rows(name).map(row => Text(row.split(',').get(at) else panic("the row is too short")))
}

pub fn refusal(exit_code: u8, message: Str) -> CommandResult {
  CommandResult { exit_code, stderr: "icecross: {message}\n" }
}
