// These tests run the real main on a simulated machine, with the real C module.
import file_details
import random
import server/scenarios {
  CommandResult, check_concurrent, read_file, read_file_bytes, run_command, write_file,
}
import unix { FileInfo }

fn with_tool(scene: fn()) { scenarios.run(main, autostart: false, scene) }

// Packs a survey file from rows such as "0,0,1000", with spaces between them.
fn pack_line(name: Str, rows: Str) {
  write_file("rows.csv", raw_csv.header + rows.replace(" ", "\n"))
  expect run_command("pack rows.csv --out {name}") == CommandResult {}
}

fn correct_command(
  arguments: Str,
  offsets: [Int] = [0, 400],
  tolerance: Int = 50,
  reports: Str = "out",
) -> Text {
  listed = offsets.map(offset => "--offset {offset}").join(" ")
  "correct {listed} --tolerance {tolerance} --reports {reports} {arguments}"
}

fn run_correct(
  arguments: Str,
  offsets: [Int] = [0, 400],
  tolerance: Int = 50,
  reports: Str = "out",
) -> CommandResult {
  run_command(correct_command(arguments, offsets, tolerance, reports))
}

fn saved_report(name: Str) -> Text? { read_file("out/{name}") }

fn saved_reports() -> List<Text?> { Report.all.map(report => saved_report(report.file_name)) }

// The report's rows, without its header.
fn report_rows(name: Str) -> List<Text> {
  report = saved_report(name) else panic("it was written")
  report.lines()[1..].map(row => Text(row))
}

// The cell under this heading in each row of a report that has no quotes.
fn column(name: Str, heading: Str) -> List<Text> {
  report = saved_report(name) else panic("it was written")
  at = report.lines()[0].split(',').list().find(heading) else panic("there's no such column")
  report_rows(name).map(row => Text(row.split(',').get(at) else panic("the row is too short")))
}

fn refusal(exit_code: u8, message: Str) -> CommandResult {
  CommandResult { exit_code, stderr: "icecross: {message}\n" }
}

test "a packed line is dumped with its raw values" with scenarios {
  with_tool(() => {
    pack_line("a.icr", "0,-0.5,1000 10.5,2, 20,4,0")
    expect run_command("dump a.icr")
      == CommandResult { stdout: "x_m,y_m,delay_ns\n0.0,-0.5,1000\n10.5,2.0,\n20.0,4.0,0\n" }
  })
}

test "pack and dump say what's wrong" with scenarios {
  with_tool(() => {
    write_file("bad.csv", "x_m,y_m,delay_ns\n0,0,-1\n")
    expect run_command("pack bad.csv --out a.icr") == refusal(
      1,
      "bad.csv: delay_ns: has to be from 0 to 16777214, or blank for a missing echo, on line 2",
    )
    expect run_command("dump a.icr") == refusal(2, "a.icr: no such file or folder")
    expect run_command("dump bad.csv") == refusal(1, "bad.csv: it isn't a survey file")

    write_file("good.csv", "x_m,y_m,delay_ns\n0,0,1\n")
    expect run_command("pack good.csv --out ./good.csv")
      == refusal(2, "good.csv: the output would replace it")
    expect run_command("pack good.csv --out nowhere/a.icr")
      == refusal(3, "couldn't write the output: nowhere/a.icr: no such file or folder")
  })
}

test "compare reports on every file, and fails if one is damaged" with scenarios {
  with_tool(() => {
    pack_line("a.icr", "0,0,1000 10,0,")
    agreement = "a.icr: the readers agree on 2 samples, 1 with no echo\n"
    expect run_command("compare a.icr") == CommandResult { stdout: agreement }

    write_file("cut.icr", "ICR1 and no more")
    expect run_command("compare cut.icr a.icr") == CommandResult {
      exit_code: 1,
      stdout: "cut.icr: its size doesn't match its count of samples\n{agreement}",
      stderr: "icecross: 1 of 2 files failed the comparison\n",
    }
  })
}

// "late" crosses the trusted line, "early" crosses only "late", and "far" crosses nothing.
fn pack_survey() {
  pack_line("base", "0,0,1000 100,0,2000")
  pack_line("late", "10,-10,1600 10,10,1600 10,30,2000 10,40,")
  pack_line("early", "0,20,1000 20,20,1000")
  pack_line("far", "900,900,1000")
}

const survey_offsets: List<Int> = [0, 500, -300]

const lines_header =
  "file,status,offset_ns,round,crossings,supporting,contradicting,note,campaign,estimate_ns\n"

test "correct writes its four reports" with scenarios {
  with_tool(() => {
    pack_survey()
    expect run_correct(
      "--speed 200 --others far early --trusted base --others late",
      survey_offsets,
    ) == CommandResult { stdout: "1 trusted, 2 corrected, 1 unresolved\n" }

    expect saved_report("lines.csv") == """
      {lines_header}far,unresolved,,,0,0,0,no_chain,,
      early,corrected,-300,2,1,1,0,,,-300
      base,trusted,0,0,1,1,0,,,0
      late,corrected,500,1,2,2,0,,,500

      """
    expect saved_report("campaigns.csv")
      == "campaign,offset_ns,round,members,corrected,votes,median_ns,note\n"
    expect saved_report("crossings.csv") == """
      file,sample,other_file,other_sample,x_m,y_m,delay_ns,other_delay_ns,implied_offset_ns,verdict,voted,place
      early,1,late,2,10.0,20.0,1000,1800,-300,supports,yes,1
      base,1,late,1,10.0,0.0,1100,1600,0,supports,no,1
      late,1,base,1,10.0,0.0,1600,1100,500,supports,yes,1
      late,2,early,1,10.0,20.0,1800,1000,500,supports,no,1

      """
    expect saved_report("thickness.csv") == """
      file,sample,x_m,y_m,delay_ns,thickness_m,status
      far,1,900.0,900.0,1000,,unresolved
      early,1,0.0,20.0,1000,130.00,ok
      early,2,20.0,20.0,1000,130.00,ok
      base,1,0.0,0.0,1000,100.00,ok
      base,2,100.0,0.0,2000,200.00,ok
      late,1,10.0,-10.0,1600,110.00,ok
      late,2,10.0,10.0,1600,110.00,ok
      late,3,10.0,30.0,2000,150.00,ok
      late,4,10.0,40.0,,,no_echo

      """
  })
}

test "--max-gap breaks a chain that rests on a long gap" with scenarios {
  with_tool(() => {
    pack_survey()
    files = each("--trusted base --others late early", "--others early late --trusted base")
    expect run_correct("{files} --max-gap 100", survey_offsets).stdout
      == "1 trusted, 2 corrected, 0 unresolved\n"
    expect run_correct("{files} --max-gap 99", survey_offsets).stdout
      == "1 trusted, 0 corrected, 2 unresolved\n"
  })
}

test "without --max-gap, no gap is too long" with scenarios {
  with_tool(() => {
    pack_line("base", "-13421772.8,-13421772.8,1000 13421772.7,13421772.7,1000")
    pack_line("late", "0,0,1500")
    expect run_correct("--trusted base --others late", survey_offsets).stdout
      == "1 trusted, 1 corrected, 0 unresolved\n"
  })
}

test "only a listed offset is chosen, and only within the tolerance" with scenarios {
  with_tool(() => {
    pack_line("base", "0,0,1000")
    pack_line("near", "0,0,1050")
    (offsets, tolerance, row) = each(
      ([0][..], 50, "near,corrected,0,1,1,1,0,"),
      ([0][..], 49, "near,unresolved,,,1,0,0,no_majority"),
      ([500][..], 50, "near,unresolved,,,1,0,0,no_majority"),
      ([0, 100][..], 50, "near,unresolved,,,1,0,0,tied"),
    )

    expect run_correct("--others near --trusted base", offsets, tolerance).exit_code == 0
    expect report_rows("lines.csv")[0] == "{row},,50"
  })
}

test "a copy of a trusted file is the same line" with scenarios {
  with_tool(() => {
    for name in ["base", "twin"] { pack_line(name, "0,0,1000") }
    expect run_correct("--trusted base --others twin").stdout
      == "1 trusted, 0 corrected, 0 unresolved\ntwin is a copy of base\n"
  })
}

test "every file after --trusted is trusted, even if it's also among the others" with scenarios {
  with_tool(() => {
    pack_survey()
    files =
      each("--trusted base late --others ./late base", "--others base late --trusted ./late base")
    expect run_correct(files).exit_code == 0
    expect saved_report("lines.csv")
      == "{lines_header}base,trusted,0,0,1,0,1,disputed,,-500\nlate,trusted,0,0,1,0,1,disputed,,500\n"
  })
}

test "correct writes nothing if an input is wrong" with scenarios {
  with_tool(() => {
    pack_survey()
    pack_line("lines.csv", "0,0,1")
    expect run_correct("base", reports: ".")
      == refusal(2, "base: put it after --trusted or --others")
    expect run_correct("--others base", reports: ".") == refusal(2, "--trusted needs a file")
    expect run_correct("--trusted gone", reports: ".") == refusal(2, "gone: no such file or folder")
    expect run_correct("--trusted base --others rows.csv", reports: ".")
      == refusal(1, "rows.csv: it isn't a survey file")
    expect run_correct("--trusted lines.csv", reports: ".")
      == refusal(2, "lines.csv: the output would replace it")

    expect run_correct("--trusted base --speed 0.17", reports: ".").exit_code == 2
    expect run_correct("--trusted base", tolerance: -1, reports: ".").exit_code == 2
    expect run_correct("--trusted base", offsets: [], reports: ".").exit_code == 2
    expect read_file("thickness.csv") is none
  })
}

test "no report replaces an input" with scenarios {
  with_tool(() => {
    pack_survey()
    name = each("lines.csv", "crossings.csv", "thickness.csv", "campaigns.csv")
    pack_line(name, "0,0,1")
    files = each("--trusted {name} --others base", "--trusted base --others {name}")
    expect run_correct(files, reports: ".") == refusal(2, "{name}: the output would replace it")
    expect run_command("dump {name}").stdout == "{raw_csv.header}0.0,0.0,1\n"
  })
}

const first_run = correct_command("--trusted base --others late", survey_offsets)

const second_run =
  correct_command("--trusted late --others base --campaign old early", survey_offsets)

test "two runs into one folder act as if one ran after the other" with scenarios {
  with_tool(() => {
    pack_survey()
    check_concurrent(first_run, second_run)
  })
}

test "whatever fails, the folder never mixes two runs' reports" with scenarios {
  with_tool(() => {
    pack_survey()
    expect run_command(second_run).exit_code == 0
    after = saved_reports()
    expect run_command(first_run).exit_code == 0
    before = saved_reports()

    var exit_code = 0
    simulate(() => { exit_code = run_command(second_run).exit_code })

    now = saved_reports()
    expect [before, after].any(run => every at, report in now {
      report is none or report == run[at]
    })

    if saved_report("lines.csv") is not none { expect now == before or now == after }
    if exit_code == 0 { expect now == after }
  })
}

// The old reader's values for "base", and for "late" if it took the missing echo for a zero.
const base_values: List<i32> = [0, 0, 1000, 1000, 0, 2000]
const misread_late: List<i32> = [100, -100, 1600, 100, 100, 1600, 100, 300, 2000, 100, 400, 0]

const difference = "late: the readers differ at sample 4: the old one gives [100, 400, 0], and the new one [100, 400, -1]"

test "correct leaves the folder as it was if the readers differ" with scenarios {
  with_tool(() => {
    pack_survey()
    if each(false, true) { expect run_command(second_run).exit_code == 0 }
    before = saved_reports()

    OldFormat.read.answer_next(base_values)
    OldFormat.read.answer_next(misread_late)
    trust = each("--trusted", "--others")
    expect run_correct("--trusted base {trust} late") == refusal(1, difference)
    expect saved_reports() == before
  })
}

test "compare fails if the readers differ" with scenarios {
  with_tool(() => {
    pack_survey()
    OldFormat.read.answer_next(misread_late)
    expect run_command("compare late") == CommandResult {
      exit_code: 1,
      stdout: "{difference}\n",
      stderr: "icecross: 1 of 1 file failed the comparison\n",
    }
  })
}

test "a file's name can't forge a line of output, or control the terminal" with scenarios {
  with_tool(() => {
    pack_survey()
    (name, shown) = each(("a\nb", `a\x0ab`), ("a\u{1b}[8m", `a\x1b[8m`), ("Sør 2", "Sør 2"))
    write_file(name, read_file_bytes("late") else panic("it was packed"))
    expect run_command("compare '{name}'").stdout
      == "{shown}: the readers agree on 4 samples, 1 with no echo\n"
    expect run_correct("--trusted '{name}' base").stdout.lines()[1]
      == "{shown} is disputed: its places are 0 for and 1 against"
    expect run_correct("--trusted '{name}' late").stdout.lines()[1] == "late is a copy of {shown}"
    expect run_correct("--trusted late '{name}'").stdout.lines()[1] == "{shown} is a copy of late"
  })
}

test "an output that's out of reach isn't blamed on the input" with scenarios {
  with_tool(() => {
    pack_survey()
    io.make_folders("shut")
    file_details.chmod("shut", 0)
    expect run_command("pack rows.csv --out shut/a.icr")
      == refusal(3, "couldn't write the output: shut/a.icr: access is denied")
    expect run_correct("--trusted base", reports: "shut").exit_code == 3
    expect run_command("pack shut/a.csv --out a.icr") == refusal(2, "shut/a.csv: access is denied")
  })
}

test "a path that can't be used exits with 2 as an input, and 3 as an output" with scenarios {
  with_tool(() => {
    pack_survey()
    io.make_folders("shut")
    file_details.chmod("shut", 0)
    file_details.make_symlink("loop", "loop")

    path = each("shut/a", "loop", "late/a", "a".repeat(300))
    (command, exit_code) = each(
      ("pack {path} --out new", 2),
      ("dump {path}", 2),
      ("compare {path}", 2),
      (correct_command("--trusted {path}"), 2),
      ("pack rows.csv --out {path}", 3),
      (correct_command("--trusted base", reports: path), 3),
    )

    expect run_command(command).exit_code == exit_code
  })
}

test "a link to a file is the same line, and is no way to replace it" with scenarios {
  with_tool(() => {
    pack_survey()
    if each(false, true) {
      file_details.make_symlink("base", "alias")
    } else {
      file_details.make_hard_link("base", "alias")
    }

    expect run_correct("--others alias --trusted base").stdout
      == "1 trusted, 0 corrected, 0 unresolved\n"
    expect run_command("pack base --out alias") == refusal(2, "base: the output would replace it")
    expect run_command("pack alias --out base") == refusal(2, "alias: the output would replace it")
  })
}

test "files on two disks are two lines, even with the same inode number" with scenarios {
  with_tool(() => {
    pack_survey()
    base = file_details.metadata("base", follow: true) else panic("it was packed")
    for device in [1, 2] {
      FileInfo.stat.answer_next(:ok(unix.Metadata { ..base, device }))
    }

    expect run_correct("--trusted base --others late", survey_offsets).stdout
      == "1 trusted, 1 corrected, 0 unresolved\n"
  })
}

// line.icr is 400 ns late, but agrees with base.icr at a camp where it crosses that four times.
const camp = "1000,-5,10000 1000,5,10000 1010,5,10000 1010,-5,10000 1020,-5,10000 1020,5,10000 1030,5,10000 1030,-5,10000"

const after_camp =
  "2000,-5,10400 2000,5,10400 2600,5,10400 2600,-5,10400 3200,-5,10400 3200,5,10400"

fn pack_camp() {
  pack_line("base.icr", "0,0,10000 5000,0,10000")
  pack_line("line.icr", "{camp} {after_camp}")
}

const camp_files = "--trusted base.icr --others line.icr"

test "--vote-distance sets the places in crossings.csv, and can't be negative" with scenarios {
  with_tool(() => {
    pack_camp()
    refused = run_correct("--vote-distance -1 {camp_files}", offsets: [0])
    expect refused.exit_code == 2 and refused.stdout == ""
    expect refused.stderr.contains("vote-distance")

    (option, numbers) = each(
      ("", "1111234"),
      ("--vote-distance 0", "1234567"),
      ("--vote-distance 600", "1111222"),
      ("--vote-distance 970", "1111111"),
    )

    expect run_correct("{option} {camp_files}", offsets: [400]).exit_code == 0
    expect column("crossings.csv", "place").join("") == numbers.repeat(2)
  })
}

test "without --vote-distance, a place reaches 500 m" with scenarios {
  with_tool(() => {
    pack_camp()
    pack_line("line.icr", "0,0,10000 500,0,10000 1000.1,0,10000")
    expect run_correct(camp_files, offsets: [0]).exit_code == 0
    expect column("crossings.csv", "place")[3..] == ["1", "1", "2"]
  })
}

test "a camp doesn't outvote the rest of a line" with scenarios {
  with_tool(() => {
    pack_camp()
    expect run_correct(camp_files)
      == CommandResult { stdout: "1 trusted, 1 corrected, 0 unresolved\n" }
    expect report_rows("lines.csv")
      == ["base.icr,trusted,0,0,7,3,1,,,0", "line.icr,corrected,400,1,7,3,1,,,400"]
  })
}

test "the distance decides how many votes the camp and the rest have" with scenarios {
  with_tool(() => {
    pack_camp()
    (offsets, option, counts, row) = each(
      ([400][..], "", "1 corrected, 0", "corrected,400,1,7,3,1,,,400"),
      (
        [0, 400][..],
        "--vote-distance 600",
        "0 corrected, 1",
        "unresolved,,,7,0,0,no_majority,,200",
      ),
      ([0][..], "--vote-distance 970", "1 corrected, 0", "corrected,0,1,7,1,0,,,0"),
    )

    expect run_correct("{option} {camp_files}", offsets)
      == CommandResult { stdout: "1 trusted, {counts} unresolved\n" }
    expect report_rows("lines.csv")[1] == "line.icr,{row}"
  })
}

test "--min-votes counts a line's places, and can't be less than 1" with scenarios {
  with_tool(() => {
    pack_camp()
    refused = run_correct("{camp_files} --min-votes {each(0, -1)}", offsets: [400])
    expect refused.exit_code == 2 and refused.stderr.contains("min-votes")
    expect saved_report("lines.csv") is none

    (least, row) = each((4, "corrected,400,1,7,3,1,"), (5, "unresolved,,,7,0,0,too_few"))
    expect run_correct("{camp_files} --min-votes {least}", offsets: [400]).exit_code == 0
    expect report_rows("lines.csv")[1] == "line.icr,{row},,400"
  })
}

test "a stray copy doesn't vouch for its original" with scenarios {
  with_tool(() => {
    pack_camp()
    pack_line("copy.icr", "{camp} {after_camp}")
    expect run_correct("{camp_files} copy.icr").stdout
      == "1 trusted, 1 corrected, 0 unresolved\ncopy.icr is a copy of line.icr\n"
    expect report_rows("lines.csv")
      == ["base.icr,trusted,0,0,7,3,1,,,0", "line.icr,corrected,400,1,7,3,1,,,400"]
  })
}

test "a line is trusted if its copy is, and the copy doesn't hide its dispute" with scenarios {
  with_tool(() => {
    pack_camp()
    pack_line("copy.icr", "{camp} {after_camp}")
    files = "--others line.icr --trusted base.icr copy.icr"
    expect run_correct(files) == CommandResult {
      stdout: """
        2 trusted, 0 corrected, 0 unresolved
        copy.icr is a copy of line.icr
        line.icr is disputed: its places are 1 for and 3 against
        base.icr is disputed: its places are 1 for and 3 against

        """,
    }
  })
}

// Lines that all meet. The second to fifth differ from the first in just one way each.
const near_twins: List<Text> = [
  "0,0,1000 9,0,1000 9,9,0",
  "9,9,0 9,0,1000 0,0,1000",
  "0,0,1000 9,0,1000 9,9,",
  "0,0,1000 9,0,1000 9,9.1,0",
  "0,0,1000 9,0,1000 9,9,0 9,9,0",
  "5,-5,1500 5,5,1500",
]

// A mention of one of `near_twins`, by one of three files that hold it.
data Mention { line: Size, file: Text, heading: Text }

fn correct_all(mentions: [Mention]) -> List<Text> {
  files = mentions.map(one => "{one.heading} {one.file}")
  ended = run_correct(files.join(" "), survey_offsets)
  expect ended.exit_code == 0
  ended.stdout.lines().map(line => Text(line))
}

test "naming a copy gives the same reports as naming the file again" (seed: u64) with scenarios {
  var rng = random.new(seed)
  mentions = List
    .filled_by(1 + rng.below(8), index => {
      line = rng.below(near_twins.size)
      untrusted = if rng.below(2) == 0 { "--others" } else { "--campaign season{line % 2}" }
      heading = if index == 0 or rng.below(4) == 0 { "--trusted" } else { untrusted }
      Mention { line, file: "{line}-{rng.below(3)}", heading }
    })
    .reversed()

  var first_names = Map<Size, Text>(), notices = List<Text>(), repeats = List<Mention>()
  for mention in mentions {
    first = copy first_names.get_or_insert(mention.line, mention.file)
    if mention.file != first { notices.push_unique("{mention.file} is a copy of {first}") }
    repeats.push(Mention { ..mention, file: first })
  }

  with_tool(() => {
    for mention in mentions { pack_line(mention.file, near_twins[mention.line]) }
    (printed, expected) = (correct_all(repeats), saved_reports())
    expect saved_report("lines.csv")?.lines().size == 1 + first_names.size

    expect correct_all(mentions) == printed[..1] + notices + printed[1..]
    expect saved_reports() == expected
  })
}

test "a copy is still compared, and is never replaced by a report" with scenarios {
  with_tool(() => {
    for name in ["base", "lines.csv"] { pack_line(name, "0,0,1") }
    agreement = "the readers agree on 1 sample, 0 with no echo"
    expect run_command("compare base lines.csv").stdout
      == "base: {agreement}\nlines.csv: {agreement}\n"
    expect run_correct("--trusted base lines.csv", reports: ".")
      == refusal(2, "lines.csv: the output would replace it")

    for delay in [1, 2] { OldFormat.read.answer_next([0, 0, i32(delay)]) }
    expect run_correct("--trusted base lines.csv").exit_code == 1
  })
}

test "files with no samples are copies of each other" with scenarios {
  with_tool(() => {
    for name in ["a", "b"] { pack_line(name, "") }
    expect run_correct("--others a --trusted b").stdout
      == "1 trusted, 0 corrected, 0 unresolved\nb is a copy of a\n"
  })
}

// a.icr's places imply 300, 410 and 900, and b.icr's 330 and 451. c.icr crosses only b.icr.
fn pack_season() {
  pack_line("base.icr", "0,0,10000 9000,0,10000")
  pack_line(
    "a.icr",
    "1000,-50,10300 1000,50,10300 2000,50,10410 2000,-50,10410 3000,-50,10900 3000,50,10900",
  )
  pack_line("b.icr", "5000,-50,10330 5000,50,10330 6000,50,10451 6000,-50,10451 6000,-900,10451")
  pack_line("c.icr", "5500,-500,10600 6500,-500,10600")
}

const one_campaign = "--trusted base.icr --campaign old a.icr b.icr c.icr"

test "a campaign settles lines that are too noisy to be decided alone" with scenarios {
  with_tool(() => {
    pack_season()
    expect run_correct(one_campaign) == CommandResult {
      stdout: """
        1 trusted, 3 corrected, 0 unresolved
        campaign old: offset 400, 3 of 3 corrected
        base.icr is disputed: its places are 1 for and 4 against
        a.icr is disputed: its places are 1 for and 2 against
        b.icr is disputed: its places are 0 for and 3 against
        c.icr is disputed: its places are 0 for and 1 against

        """,
    }

    expect report_rows("campaigns.csv") == ["old,400,1,3,3,2,401,"]
    expect report_rows("lines.csv") == [
      "base.icr,trusted,0,0,5,1,4,disputed,,-10",
      "a.icr,corrected,400,1,3,1,2,disputed,old,410",
      "b.icr,corrected,400,1,3,0,3,disputed,old,391",
      "c.icr,corrected,400,2,1,0,1,disputed,old,",
    ]

    // These are base.icr's five crossings, a.icr's three, b.icr's three and c.icr's one.
    expect column("crossings.csv", "voted").join(" ") == "no no no no no yes yes yes yes yes no no"
  })
}

test "--campaign covers the files up to the next heading, and can be repeated" with scenarios {
  with_tool(() => {
    pack_season()
    (files, campaigns) = each(
      ("--campaign x a.icr --others b.icr --campaign x c.icr", "x,,x"),
      ("--campaign x a.icr b.icr --campaign X c.icr", "x,x,X"),
      ("--campaign x a.icr a.icr --trusted b.icr c.icr", "x,,"),
      ("--others a.icr --campaign x ./a.icr b.icr --others b.icr c.icr", "x,x,"),
    )

    expect run_correct("--trusted base.icr {files}").exit_code == 0
    expect column("lines.csv", "campaign")[1..].join(",") == campaigns
  })
}

test "a campaign's name can't be empty" with scenarios {
  with_tool(() => {
    pack_season()
    refused = run_correct("{one_campaign} {each("--campaign ''", "--campaign=")}")
    expect refused == refusal(2, "--campaign: can't be empty (see --help)")
    expect saved_report("lines.csv") is none
  })
}

test "a line can't be in two campaigns, even through a copy, unless it's trusted" with scenarios {
  with_tool(() => {
    pack_season()
    for name in ["twin", "triplet"] {
      write_file(name, read_file_bytes("a.icr") else panic("it was packed"))
    }

    (files, both) = each(
      ("--campaign x a.icr --campaign y a.icr", "x and y"),
      ("--campaign x a.icr twin --campaign y ./a.icr", "x and y (as ./a.icr)"),
      ("--campaign x a.icr --campaign y twin", "x and y (as twin)"),
      ("--others a.icr --campaign x twin --campaign y triplet", "x (as twin) and y (as triplet)"),
    )

    arguments = "--trusted base.icr {files}"
    expect run_correct(arguments) == refusal(2, "a.icr: it's in two campaigns, {both}")
    expect not io.exists("out")

    expect run_correct("{arguments} --trusted {each("a.icr", "triplet")}").exit_code == 0
    expect report_rows("lines.csv")[1] == "a.icr,trusted,0,0,3,0,3,disputed,,410"
  })
}

test "a trusted line is no member, and a member with no chain stays unresolved" with scenarios {
  with_tool(() => {
    pack_season()
    files = "--others a.icr --campaign old a.icr base.icr --trusted base.icr --campaign old c.icr"
    expect run_correct(files) == CommandResult {
      stdout: """
        1 trusted, 1 corrected, 1 unresolved
        campaign old: offset 400, 1 of 2 corrected
        a.icr is disputed: its places are 1 for and 2 against
        base.icr is disputed: its places are 1 for and 2 against

        """,
    }

    expect report_rows("lines.csv")[2] == "c.icr,unresolved,,,0,0,0,no_chain,old,"
  })
}

test "--min-votes counts a campaign's members that have an estimate" with scenarios {
  with_tool(() => {
    pack_season()
    files = "--trusted base.icr --campaign new c.icr --campaign old a.icr b.icr"
    expect run_correct("--min-votes 2 {files}", tolerance: 100) == CommandResult {
      stdout: """
        1 trusted, 2 corrected, 1 unresolved
        campaign new: too_few
        campaign old: offset 400, 2 of 2 corrected

        """,
    }

    expect report_rows("campaigns.csv") == ["new,,,1,0,1,549,too_few", "old,400,1,2,2,2,401,"]
  })
}

test "each campaign goes by its own members' estimates" with scenarios {
  with_tool(() => {
    pack_season()
    files = "--trusted base.icr --campaign one a.icr --campaign two b.icr"
    expect run_correct(files, tolerance: 9) == CommandResult {
      stdout: """
        1 trusted, 1 corrected, 1 unresolved
        campaign one: no_fit
        campaign two: offset 400, 1 of 1 corrected
        base.icr is disputed: its places are 0 for and 2 against
        b.icr is disputed: its places are 0 for and 2 against

        """,
    }
  })
}

test "a campaign keeps an offset that its final estimates dispute" with scenarios {
  with_tool(() => {
    pack_season()
    pack_line("link", "8000,50,10000 8000,-500,10000 6200,-400,10000 6200,-600,10000")
    files = "--trusted base.icr --others link --campaign old a.icr c.icr"
    expect run_correct(files).stdout.lines()[1]
      == "campaign old: offset 400, 2 of 2 corrected, disputed"
    expect report_rows("campaigns.csv") == ["old,400,1,2,2,2,505,disputed"]

    // c.icr was reached after the vote, so it had no say.
    headings = ["file", "implied_offset_ns", "verdict", "voted", "place"]
    expect headings.filter_map(heading => column("crossings.csv", heading).last()).join(",")
      == "c.icr,600,contradicts,no,1"
  })
}

test "campaigns follow the copies in the order first named, even with no members" with scenarios {
  with_tool(() => {
    for name in ["base", "twin"] { pack_line(name, "0,0,1000") }
    files = "--campaign z --campaign a twin --campaign z --trusted base"
    expect run_correct(files).stdout == """
      1 trusted, 0 corrected, 0 unresolved
      base is a copy of twin
      campaign z: no_chain
      campaign a: no_chain

      """
    expect report_rows("campaigns.csv") == ["z,,,0,0,0,,no_chain", "a,,,0,0,0,,no_chain"]
  })
}

test "a campaign's name can't forge a line of output, or a cell" with scenarios {
  with_tool(() => {
    pack_season()
    files = "--trusted base.icr --campaign 'a,\nb' c.icr"
    expect run_correct(files).stdout.lines()[1..] == [`campaign a,\x0ab: no_chain`]
    expect report_rows("campaigns.csv").join("\n") == "\"a,\nb\",,,1,0,0,,no_chain"
    expect report_rows("lines.csv")[1..].join("\n")
      == "c.icr,unresolved,,,0,0,0,no_chain,\"a,\nb\","
  })
}

// a.icr has a missing echo and a delay below its offset, and b.icr crosses nothing.
fn pack_gaps() {
  pack_line("t.icr", "0,0,20000 100,0,20000 200,0,20000")
  pack_line("a.icr", "50,-50,20400 50,50,20400 50,150, 50,250,300")
  pack_line("b.icr", "1000,1000,21000 1100,1000,")
}

const gap_files = "--trusted t.icr --others a.icr b.icr"

test "--no-data fills thickness.csv's empty cells with the marker as it was given" with scenarios {
  with_tool(() => {
    pack_gaps()
    marker = each("-9999", "-9999.0", "-09", "NaN", "9999999")
    expect run_correct("--no-data{each(" ", "=")}{marker} {gap_files}") == CommandResult {
      stdout: "1 trusted, 1 corrected, 1 unresolved\nno data: 4 of 9 marked {marker}\n",
    }

    expect report_rows("thickness.csv")[4..] == [
      "a.icr,2,50.0,50.0,20400,1685.00,ok",
      "a.icr,3,50.0,150.0,{marker},{marker},no_echo",
      "a.icr,4,50.0,250.0,300,{marker},negative",
      "b.icr,1,1000.0,1000.0,21000,{marker},unresolved",
      "b.icr,2,1100.0,1000.0,{marker},{marker},no_echo",
    ]
  })
}

test "the other reports keep their empty cells" with scenarios {
  with_tool(() => {
    pack_gaps()
    pack_line("deaf.icr", "150,-50, 150,50,")
    files = "--trusted t.icr --others a.icr deaf.icr --campaign old b.icr"
    expect run_correct(files).exit_code == 0
    others = ["lines.csv", "crossings.csv", "campaigns.csv"]
    before = others.map(name => report_rows(name))
    expect before.all(rows => rows.any(row => row.contains(",,")))

    expect run_correct("--no-data NaN {files}").exit_code == 0
    expect others.map(name => report_rows(name)) == before
  })
}

test "the count of marked rows comes last, even if it's 0, and only with a marker" with scenarios {
  with_tool(() => {
    pack_gaps()
    files = "--trusted t.icr a.icr --campaign old b.icr a.icr"
    expect run_correct("--no-data NaN {files}") == CommandResult {
      stdout: """
        2 trusted, 0 corrected, 1 unresolved
        campaign old: no_chain
        t.icr is disputed: its places are 0 for and 1 against
        a.icr is disputed: its places are 0 for and 1 against
        no data: 3 of 9 marked NaN

        """,
    }

    expect run_correct("--no-data=-9999.0 --trusted t.icr") == CommandResult {
      stdout: "1 trusted, 0 corrected, 0 unresolved\nno data: 0 of 3 marked -9999.0\n",
    }

    expect run_correct(gap_files)
      == CommandResult { stdout: "1 trusted, 1 corrected, 1 unresolved\n" }
  })
}

test "a marker that's misspelled, or could be a thickness, writes nothing" with scenarios {
  with_tool(() => {
    pack_gaps()
    (markers, reason) = each(
      (["''", "n/a", "-1e30", "nan"], "has to be NaN or a plain number, such as -9999"),
      (
        ["0", "-0.0", "1685.00", "9999"],
        "can't be from 0 to 5033164.2, since that could be a thickness",
      ),
    )

    for marker in markers {
      for joint in [" ", "="] {
        expect run_correct("--no-data{joint}{marker} {gap_files}")
          == refusal(2, "--no-data: {reason} (see --help)")
      }
    }

    expect not io.exists("out")
  })
}

// Each line begins with a lost fix, and a.icr is 400 ns late.
fn pack_lost_fixes() {
  pack_line("t.icr", "0,0,10000 500000,800000,10000 509000,800000,10000")
  pack_line("a.icr", "0,0,10400 501000,799950,10400 501000,803000,10400")
}

test "with --max-gap, a lost fix is no evidence, but keeps its row" with scenarios {
  with_tool(() => {
    pack_lost_fixes()
    expect run_correct("--trusted t.icr --max-gap 100 --others a.icr")
      == CommandResult { stdout: "1 trusted, 0 corrected, 1 unresolved\n" }
    expect report_rows("crossings.csv")[0] == "t.icr,1,a.icr,1,0.0,0.0,,,,no_echo,no,1"
    expect report_rows("thickness.csv")[0] == "t.icr,1,0.0,0.0,10000,842.50,ok"

    expect run_correct("--trusted t.icr --others a.icr").exit_code == 0
    expect report_rows("crossings.csv")[0] == "t.icr,1,a.icr,1,0.0,0.0,10000,10400,0,supports,no,1"
  })
}

// a.icr crosses t.icr twice, and is 400 ns late. m.icr crosses a.icr, and d.icr crosses only m.icr,
// twice. Those two need no offset.
fn pack_chain() {
  pack_line("t.icr", "0,0,10000 9000,0,10000")
  pack_line("a.icr", "200,50,10400 200,-50,10400 1000,-50,10400 1000,3000,10400")
  pack_line("m.icr", "900,1000,10000 4000,1000,10000")
  pack_line("d.icr", "2000,900,10000 2000,1100,10000 3000,1100,10000 3000,900,10000")
}

test "a misfiled member is disputed, though the line that it misled agrees with it" with scenarios {
  with_tool(() => {
    pack_chain()
    expect run_correct("--trusted t.icr --campaign old a.icr m.icr --others d.icr")
      == CommandResult {
        stdout: """
          1 trusted, 3 corrected, 0 unresolved
          campaign old: offset 400, 2 of 2 corrected
          m.icr is disputed: earlier lines give it 0

          """,
      }

    expect report_rows("lines.csv")[2..]
      == ["m.icr,corrected,400,2,3,2,1,disputed,old,400", "d.icr,corrected,400,3,2,2,0,,,400"]
    expect column("thickness.csv", "thickness_m")[6..] == List.filled(6, Text("808.80"))
  })
}

fn file_as_campaign(name: Str) -> CommandResult {
  refusal(2, "--campaign: {name} is a file, so put the campaign's name before it")
}

test "a campaign whose name was forgotten doesn't swallow its first file" with scenarios {
  with_tool(() => {
    pack_chain()
    expect run_correct("--trusted t.icr --campaign m.icr a.icr") == file_as_campaign("m.icr")
    expect not io.exists("out")
  })
}

test "a run either reports on every file that's named, or writes nothing" (seed: u64)
    with scenarios {
  var rng = random.new(seed), words = List<Text>()
  files: List<Text> = ["a.icr", "m.icr", "d.icr"]
  headings: List<Text> = ["--others", "--campaign", "--campaign old", "--campaign", ""]
  for file in files { words.push("{headings[rng.below(headings.size)]} {file}") }
  rng.shuffle(edit words)

  with_tool(() => {
    pack_chain()
    ended = run_correct("--trusted t.icr {words.join(" ")}")
    if ended.exit_code == 0 {
      expect files.all(file => column("thickness.csv", "file").has(file))
    } else {
      expect ended.exit_code == 2 and not io.exists("out")
      expect files.any(file => words.has("--campaign {file}"))
    }
  })
}

// Adds a path of each kind to the lines of `pack_chain`.
fn make_odd_paths() {
  pack_chain()
  io.make_folders("old")
  io.make_folders("shut")
  write_file("old/empty", "")
  file_details.chmod("shut", 0)
  file_details.make_symlink("m.icr", "to_file")
  file_details.make_symlink("old", "to_folder")
  file_details.make_symlink("gone", "to_nothing")
  file_details.make_symlink("loop", "loop")
}

test "a campaign can't be named after any kind of file" with scenarios {
  with_tool(() => {
    make_odd_paths()
    for name in ["t.icr", "./m.icr", "rows.csv", "old/empty", "old/../m.icr", "to_file"] {
      for option in ["--campaign {name} a.icr", "--campaign x a.icr --campaign={name}"] {
        expect run_correct("--trusted t.icr {option}") == file_as_campaign(name)
      }
    }

    expect not io.exists("out")
  })
}

test "a campaign can be named after a folder, or a path that leads nowhere" with scenarios {
  with_tool(() => {
    make_odd_paths()
    folders: List<Text> = ["old", "old/", ".", "to_folder", "shut"]
    nowhere: List<Text> = ["-", "-x", "1998/99", "m.icr/a", "shut/a", "to_nothing", "loop"]
    for name in folders + nowhere + ["a".repeat(300)] {
      expect run_correct("--trusted t.icr --campaign={name} a.icr") == CommandResult {
        stdout: "1 trusted, 1 corrected, 0 unresolved\ncampaign {name}: offset 400, 1 of 1 corrected\n",
      }
    }
  })
}

test "ditto marks don't make pack drop the rows between them" with scenarios {
  with_tool(() => {
    write_file(
      "notes.csv",
      """
        x_m,y_m,delay_ns,note
        0,0,9000,crevasse
        10,0,9010,"
        20,0,9020,
        30,0,9030,"
        40,0,9040,

        """,
    )
    expect run_command("pack notes.csv --out notes.icr")
      == refusal(1, "notes.csv: a quote opens a cell that has a line break in it, on line 3")
    expect not io.exists("notes.icr")
  })
}

// t.csv has its columns out of order, a note, Windows line endings and a blank line.
fn pack_from_spreadsheets() {
  io.make_folders("old")
  write_file(
    "t.csv",
    "delay_ns,note,y_m,x_m\r\n10000,\"firn, wet\",0,0\r\n10000,,0,9000\r\n\r\n,,-0.5,9000.1\r\n",
  )
  write_file("old/a.csv", "x_m,y_m,delay_ns\n1000,-50,10400\n1000,50,10400\n")
  for name in ["t", "old/a"] {
    expect run_command("pack {name}.csv --out {name}.icr") == CommandResult {}
  }
}

test "pack finds its columns by name, and never replaces the CSV" with scenarios {
  with_tool(() => {
    pack_from_spreadsheets()
    expect run_command("dump t.icr") == CommandResult {
      stdout: "x_m,y_m,delay_ns\n0.0,0.0,10000\n9000.0,0.0,10000\n9000.1,-0.5,\n",
    }

    before = read_file("t.csv")
    expect run_command("pack t.csv --out ./t.csv")
      == refusal(2, "t.csv: the output would replace it")
    expect read_file("t.csv") == before
  })
}

test "compare goes on past a file that isn't a survey" with scenarios {
  with_tool(() => {
    pack_from_spreadsheets()
    expect run_command("compare t.icr t.csv old/a.icr") == CommandResult {
      exit_code: 1,
      stdout: """
        t.icr: the readers agree on 3 samples, 1 with no echo
        t.csv: it isn't a survey file
        old/a.icr: the readers agree on 2 samples, 0 with no echo

        """,
      stderr: "icecross: 1 of 3 files failed the comparison\n",
    }
  })
}

test "a campaign that two offsets fit is tied, and its member gets no thickness" with scenarios {
  with_tool(() => {
    pack_from_spreadsheets()
    expect run_correct("--trusted t.icr --speed 200 --campaign old old/a.icr", offsets: [380, 420])
      == CommandResult { stdout: "1 trusted, 0 corrected, 1 unresolved\ncampaign old: tied\n" }
    expect column("thickness.csv", "thickness_m") == ["1000.00", "1000.00", "", "", ""]
  })
}

test "correct makes no folder for a line in two campaigns, or for a CSV" with scenarios {
  with_tool(() => {
    pack_from_spreadsheets()
    expect run_correct(
      "--trusted t.icr --campaign old old/a.icr --campaign new old/a.icr",
      offsets: [380, 420],
    ) == refusal(2, "old/a.icr: it's in two campaigns, old and new")
    expect run_correct("--trusted t.icr --others old/a.csv", offsets: [380, 420])
      == refusal(1, "old/a.csv: it isn't a survey file")
    expect not io.exists("out")
  })
}

test "of several mistakes in a list of files, correct names the one that it checks first"
    with scenarios {
  with_tool(() => {
    pack_from_spreadsheets()
    io.make_folders("out")
    pack_line("out/lines.csv", "0,0,1")
    later = "--campaign x old/a.icr --campaign y old/a.icr t.csv out/lines.csv"
    (files, exit_code, message) = each(
      (
        "t.icr {later} gone --campaign t.icr",
        2,
        "--campaign: t.icr is a file, so put the campaign's name before it",
      ),
      ("t.icr {later} gone", 2, "t.icr: put it after --trusted or --others"),
      ("{later} gone", 2, "gone: no such file or folder"),
      ("{later}", 2, "--trusted needs a file"),
      ("{later} --trusted t.icr", 2, "out/lines.csv: the output would replace it"),
      ("{later.trim_suffix("out/lines.csv")} --trusted t.icr", 1, "t.csv: it isn't a survey file"),
    )

    expect run_correct(files) == refusal(u8(exit_code), message)
  })
}
