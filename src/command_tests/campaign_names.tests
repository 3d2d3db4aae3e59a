// Which files `--campaign` covers, and which names it takes.
import file_details
import io
import server/scenarios { CommandResult, read_file_bytes, write_file }
import ./surveys { one_campaign, pack_chain, pack_season }
import ./tool { column, refusal, report_rows, run_correct, saved_report, with_tool }

test "--campaign covers the files up to the next heading, and can be repeated" with scenarios {
  with_tool(() => {
    pack_season()
    (files, campaigns) = each(
      ("--campaign x a.icr --others b.icr --campaign x c.icr", "x,,x"),
      ("--campaign x a.icr b.icr --campaign X c.icr", "x,x,X"),
      ("--campaign x a.icr a.icr --trusted b.icr c.icr", "x,,"),
      ("--others a.icr --campaign x ./a.icr b.icr --others b.icr c.icr", "x,x,"),
    )

    expect run_correct("--trusted base.icr {files}").exit_code == 0
    expect column("lines.csv", "campaign")[1..].join(",") == campaigns
  })
}

test "a line can't be in two campaigns, even through a copy, unless it's trusted" with scenarios {
  with_tool(() => {
    pack_season()
    for name in ["twin", "triplet"] {
      write_file(name, read_file_bytes("a.icr") else panic("it was packed"))
    }

    (files, both) = each(
      ("--campaign x a.icr --campaign y a.icr", "x and y"),
      ("--campaign x a.icr twin --campaign y ./a.icr", "x and y (as ./a.icr)"),
      ("--campaign x a.icr --campaign y twin", "x and y (as twin)"),
      ("--others a.icr --campaign x twin --campaign y triplet", "x (as twin) and y (as triplet)"),
    )

    arguments = "--trusted base.icr {files}"
    expect run_correct(arguments) == refusal(2, "a.icr: it's in two campaigns, {both}")
    expect not io.exists("out")

    expect run_correct("{arguments} --trusted {each("a.icr", "triplet")}").exit_code == 0
    expect report_rows("lines.csv")[1] == "a.icr,trusted,0,0,3,0,3,disputed,,410"
  })
}

test "a campaign's name can't be empty" with scenarios {
  with_tool(() => {
    pack_season()
    refused = run_correct("{one_campaign} {each("--campaign ''", "--campaign=")}")
    expect refused == refusal(2, "--campaign: can't be empty (see --help)")
    expect saved_report("lines.csv") is none
  })
}

test "a campaign's name can't forge a line of output, or a cell" with scenarios {
  with_tool(() => {
    pack_season()
    files = "--trusted base.icr --campaign 'a,\nb' c.icr"
    expect run_correct(files).stdout.lines()[1..] == [`campaign a,\x0ab: no_chain`]
    expect report_rows("campaigns.csv").join("\n") == "\"a,\nb\",,,1,0,0,,no_chain"
    expect report_rows("lines.csv")[1..].join("\n")
      == "c.icr,unresolved,,,0,0,0,no_chain,\"a,\nb\","
  })
}

fn file_as_campaign(name: Str) -> CommandResult {
  refusal(2, "--campaign: {name} is a file, so put the campaign's name before it")
}

test "a campaign whose name was forgotten doesn't swallow its first file" with scenarios {
  with_tool(() => {
    pack_chain()
    expect run_correct("--trusted t.icr --campaign m.icr a.icr") == file_as_campaign("m.icr")
    expect not io.exists("out")
  })
}

// Adds a path of each kind to the lines of `pack_chain`.
fn make_odd_paths() {
  pack_chain()
  io.make_folders("old")
  io.make_folders("shut")
  write_file("old/empty", "")
  file_details.chmod("shut", 0)
  file_details.make_symlink("m.icr", "to_file")
  file_details.make_symlink("old", "to_folder")
  file_details.make_symlink("gone", "to_nothing")
  file_details.make_symlink("loop", "loop")
}

test "a campaign can't be named after any kind of file" with scenarios {
  with_tool(() => {
    make_odd_paths()
    for name in ["t.icr", "./m.icr", "rows.csv", "old/empty", "old/../m.icr", "to_file"] {
      for option in ["--campaign {name} a.icr", "--campaign x a.icr --campaign={name}"] {
        expect run_correct("--trusted t.icr {option}") == file_as_campaign(name)
      }
    }

    expect not io.exists("out")
  })
}

test "a campaign can be named after a folder, or a path that leads nowhere" with scenarios {
  with_tool(() => {
    make_odd_paths()
    folders: List<Text> = ["old", "old/", ".", "to_folder", "shut"]
    nowhere: List<Text> = ["-", "-x", "1998/99", "m.icr/a", "shut/a", "to_nothing", "loop"]
    for name in folders + nowhere + ["a".repeat(300)] {
      expect run_correct("--trusted t.icr --campaign={name} a.icr") == CommandResult {
        stdout: "1 trusted, 1 corrected, 0 unresolved\ncampaign {name}: offset 400, 1 of 1 corrected\n",
      }
    }
  })
}
