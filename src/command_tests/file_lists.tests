// Which lines a list of files stands for: headings, second names and copies.
import file_details
import io
import random
import unix { FileInfo }
import server/scenarios { CommandResult, read_file, run_command }
import ../old_format { OldFormat }
import ./surveys {
  after_camp, camp, camp_files, lines_header, pack_camp, pack_chain, pack_from_spreadsheets,
  pack_survey, survey_offsets,
}
import ./tool {
  column, pack_line, refusal, report_rows, run_correct, saved_report, saved_reports, with_tool,
}

test "every file after --trusted is trusted, even if it's also among the others" with scenarios {
  with_tool(() => {
    pack_survey()
    files =
      each("--trusted base late --others ./late base", "--others base late --trusted ./late base")
    expect run_correct(files).exit_code == 0
    expect saved_report("lines.csv")
      == "{lines_header}base,trusted,0,0,1,0,1,disputed,,-500\nlate,trusted,0,0,1,0,1,disputed,,500\n"
  })
}

test "correct writes nothing if an input is wrong" with scenarios {
  with_tool(() => {
    pack_survey()
    pack_line("lines.csv", "0,0,1")
    expect run_correct("base", reports: ".")
      == refusal(2, "base: put it after --trusted or --others")
    expect run_correct("--others base", reports: ".") == refusal(2, "--trusted needs a file")
    expect run_correct("--trusted gone", reports: ".") == refusal(2, "gone: no such file or folder")
    expect run_correct("--trusted base --others rows.csv", reports: ".")
      == refusal(1, "rows.csv: it isn't a survey file")
    expect run_correct("--trusted lines.csv", reports: ".")
      == refusal(2, "lines.csv: the output would replace it")

    expect run_correct("--trusted base --speed 0.17", reports: ".").exit_code == 2
    expect run_correct("--trusted base", tolerance: -1, reports: ".").exit_code == 2
    expect run_correct("--trusted base", offsets: [], reports: ".").exit_code == 2
    expect read_file("thickness.csv") is none
  })
}

test "correct makes no folder for a line in two campaigns, or for a CSV" with scenarios {
  with_tool(() => {
    pack_from_spreadsheets()
    expect run_correct(
      "--trusted t.icr --campaign old old/a.icr --campaign new old/a.icr",
      offsets: [380, 420],
    ) == refusal(2, "old/a.icr: it's in two campaigns, old and new")
    expect run_correct("--trusted t.icr --others old/a.csv", offsets: [380, 420])
      == refusal(1, "old/a.csv: it isn't a survey file")
    expect not io.exists("out")
  })
}

test "of several mistakes in a list of files, correct names the one that it checks first"
    with scenarios {
  with_tool(() => {
    pack_from_spreadsheets()
    io.make_folders("out")
    pack_line("out/lines.csv", "0,0,1")
    later = "--campaign x old/a.icr --campaign y old/a.icr t.csv out/lines.csv"
    (files, exit_code, message) = each(
      (
        "t.icr {later} gone --campaign t.icr",
        2,
        "--campaign: t.icr is a file, so put the campaign's name before it",
      ),
      ("t.icr {later} gone", 2, "t.icr: put it after --trusted or --others"),
      ("{later} gone", 2, "gone: no such file or folder"),
      ("{later}", 2, "--trusted needs a file"),
      ("{later} --trusted t.icr", 2, "out/lines.csv: the output would replace it"),
      ("{later.trim_suffix("out/lines.csv")} --trusted t.icr", 1, "t.csv: it isn't a survey file"),
    )

    expect run_correct(files) == refusal(u8(exit_code), message)
  })
}

test "a run either reports on every file that's named, or writes nothing" (seed: u64)
    with scenarios {
  var rng = random.new(seed), words = List<Text>()
  files: List<Text> = ["a.icr", "m.icr", "d.icr"]
  headings: List<Text> = ["--others", "--campaign", "--campaign old", "--campaign", ""]
  for file in files { words.push("{headings[rng.below(headings.size)]} {file}") }
  rng.shuffle(edit words)

  with_tool(() => {
    pack_chain()
    ended = run_correct("--trusted t.icr {words.join(" ")}")
    if ended.exit_code == 0 {
      expect files.all(file => column("thickness.csv", "file").has(file))
    } else {
      expect ended.exit_code == 2 and not io.exists("out")
      expect files.any(file => words.has("--campaign {file}"))
    }
  })
}

test "a link to a file is the same line, and is no way to replace it" with scenarios {
  with_tool(() => {
    pack_survey()
    if each(false, true) {
      file_details.make_symlink("base", "alias")
    } else {
      file_details.make_hard_link("base", "alias")
    }

    expect run_correct("--others alias --trusted base").stdout
      == "1 trusted, 0 corrected, 0 unresolved\n"
    expect run_command("pack base --out alias") == refusal(2, "base: the output would replace it")
    expect run_command("pack alias --out base") == refusal(2, "alias: the output would replace it")
  })
}

test "files on two disks are two lines, even with the same inode number" with scenarios {
  with_tool(() => {
    pack_survey()
    base = file_details.metadata("base", follow: true) else panic("it was packed")
    for device in [1, 2] {
      FileInfo.stat.answer_next(:ok(unix.Metadata { ..base, device }))
    }

    expect run_correct("--trusted base --others late", survey_offsets).stdout
      == "1 trusted, 1 corrected, 0 unresolved\n"
  })
}

test "a copy of a trusted file is the same line" with scenarios {
  with_tool(() => {
    for name in ["base", "twin"] { pack_line(name, "0,0,1000") }
    expect run_correct("--trusted base --others twin").stdout
      == "1 trusted, 0 corrected, 0 unresolved\ntwin is a copy of base\n"
  })
}

test "a stray copy doesn't vouch for its original" with scenarios {
  with_tool(() => {
    pack_camp()
    pack_line("copy.icr", "{camp} {after_camp}")
    expect run_correct("{camp_files} copy.icr").stdout
      == "1 trusted, 1 corrected, 0 unresolved\ncopy.icr is a copy of line.icr\n"
    expect report_rows("lines.csv")
      == ["base.icr,trusted,0,0,7,3,1,,,0", "line.icr,corrected,400,1,7,3,1,,,400"]
  })
}

test "a line is trusted if its copy is, and the copy doesn't hide its dispute" with scenarios {
  with_tool(() => {
    pack_camp()
    pack_line("copy.icr", "{camp} {after_camp}")
    files = "--others line.icr --trusted base.icr copy.icr"
    expect run_correct(files) == CommandResult {
      stdout: """
        2 trusted, 0 corrected, 0 unresolved
        copy.icr is a copy of line.icr
        line.icr is disputed: its places are 1 for and 3 against
        base.icr is disputed: its places are 1 for and 3 against

        """,
    }
  })
}

test "a copy is still compared, and is never replaced by a report" with scenarios {
  with_tool(() => {
    for name in ["base", "lines.csv"] { pack_line(name, "0,0,1") }
    agreement = "the readers agree on 1 sample, 0 with no echo"
    expect run_command("compare base lines.csv").stdout
      == "base: {agreement}\nlines.csv: {agreement}\n"
    expect run_correct("--trusted base lines.csv", reports: ".")
      == refusal(2, "lines.csv: the output would replace it")

    for delay in [1, 2] { OldFormat.read.answer_next([0, 0, i32(delay)]) }
    expect run_correct("--trusted base lines.csv").exit_code == 1
  })
}

test "files with no samples are copies of each other" with scenarios {
  with_tool(() => {
    for name in ["a", "b"] { pack_line(name, "") }
    expect run_correct("--others a --trusted b").stdout
      == "1 trusted, 0 corrected, 0 unresolved\nb is a copy of a\n"
  })
}

// Lines that all meet. The second to fifth differ from the first in just one way each.
const near_twins: List<Text> = [
  "0,0,1000 9,0,1000 9,9,0",
  "9,9,0 9,0,1000 0,0,1000",
  "0,0,1000 9,0,1000 9,9,",
  "0,0,1000 9,0,1000 9,9.1,0",
  "0,0,1000 9,0,1000 9,9,0 9,9,0",
  "5,-5,1500 5,5,1500",
]

// A mention of one of `near_twins`, by one of three files that hold it.
data Mention { line: Size, file: Text, heading: Text }

fn correct_all(mentions: [Mention]) -> List<Text> {
  files = mentions.map(one => "{one.heading} {one.file}")
  ended = run_correct(files.join(" "), survey_offsets)
  expect ended.exit_code == 0
  ended.stdout.lines().map(line => Text(line))
}

test "naming a copy gives the same reports as naming the file again" (seed: u64) with scenarios {
  var rng = random.new(seed)
  mentions = List
    .filled_by(1 + rng.below(8), index => {
      line = rng.below(near_twins.size)
      untrusted = if rng.below(2) == 0 { "--others" } else { "--campaign season{line % 2}" }
      heading = if index == 0 or rng.below(4) == 0 { "--trusted" } else { untrusted }
      Mention { line, file: "{line}-{rng.below(3)}", heading }
    })
    .reversed()

  var first_names = Map<Size, Text>(), notices = List<Text>(), repeats = List<Mention>()
  for mention in mentions {
    first = copy first_names.get_or_insert(mention.line, mention.file)
    if mention.file != first { notices.push_unique("{mention.file} is a copy of {first}") }
    repeats.push(Mention { ..mention, file: first })
  }

  with_tool(() => {
    for mention in mentions { pack_line(mention.file, near_twins[mention.line]) }
    (printed, expected) = (correct_all(repeats), saved_reports())
    expect saved_report("lines.csv")?.lines().size == 1 + first_names.size

    expect correct_all(mentions) == printed[..1] + notices + printed[1..]
    expect saved_reports() == expected
  })
}
