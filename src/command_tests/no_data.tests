// What `--no-data` marks, and what it leaves.
import io
import server/scenarios { CommandResult }
import ./tool { pack_line, refusal, report_rows, run_correct, with_tool }

// a.icr has a missing echo and a delay below its offset, and b.icr crosses nothing.
fn pack_gaps() {
  pack_line("t.icr", "0,0,20000 100,0,20000 200,0,20000")
  pack_line("a.icr", "50,-50,20400 50,50,20400 50,150, 50,250,300")
  pack_line("b.icr", "1000,1000,21000 1100,1000,")
}

const gap_files = "--trusted t.icr --others a.icr b.icr"

test "--no-data fills thickness.csv's empty cells with the marker as it was given" with scenarios {
  with_tool(() => {
    pack_gaps()
    marker = each("-9999", "-9999.0", "-09", "NaN", "9999999")
    expect run_correct("--no-data{each(" ", "=")}{marker} {gap_files}") == CommandResult {
      stdout: "1 trusted, 1 corrected, 1 unresolved\nno data: 4 of 9 marked {marker}\n",
    }

    expect report_rows("thickness.csv")[4..] == [
      "a.icr,2,50.0,50.0,20400,1685.00,ok",
      "a.icr,3,50.0,150.0,{marker},{marker},no_echo",
      "a.icr,4,50.0,250.0,300,{marker},negative",
      "b.icr,1,1000.0,1000.0,21000,{marker},unresolved",
      "b.icr,2,1100.0,1000.0,{marker},{marker},no_echo",
    ]
  })
}

test "the other reports keep their empty cells" with scenarios {
  with_tool(() => {
    pack_gaps()
    pack_line("deaf.icr", "150,-50, 150,50,")
    files = "--trusted t.icr --others a.icr deaf.icr --campaign old b.icr"
    expect run_correct(files).exit_code == 0
    others = ["lines.csv", "crossings.csv", "campaigns.csv"]
    before = others.map(name => report_rows(name))
    expect before.all(rows => rows.any(row => row.contains(",,")))

    expect run_correct("--no-data NaN {files}").exit_code == 0
    expect others.map(name => report_rows(name)) == before
  })
}

test "the count of marked rows comes last, even if it's 0, and only with a marker" with scenarios {
  with_tool(() => {
    pack_gaps()
    files = "--trusted t.icr a.icr --campaign old b.icr a.icr"
    expect run_correct("--no-data NaN {files}") == CommandResult {
      stdout: """
        2 trusted, 0 corrected, 1 unresolved
        campaign old: no_chain
        t.icr is disputed: its places are 0 for and 1 against
        a.icr is disputed: its places are 0 for and 1 against
        no data: 3 of 9 marked NaN

        """,
    }

    expect run_correct("--no-data=-9999.0 --trusted t.icr") == CommandResult {
      stdout: "1 trusted, 0 corrected, 0 unresolved\nno data: 0 of 3 marked -9999.0\n",
    }

    expect run_correct(gap_files)
      == CommandResult { stdout: "1 trusted, 1 corrected, 1 unresolved\n" }
  })
}

test "a marker that's misspelled, or could be a thickness, writes nothing" with scenarios {
  with_tool(() => {
    pack_gaps()
    (markers, reason) = each(
      (["''", "n/a", "-1e30", "nan"], "has to be NaN or a plain number, such as -9999"),
      (
        ["0", "-0.0", "1685.00", "9999"],
        "can't be from 0 to 5033164.2, since that could be a thickness",
      ),
    )

    for marker in markers {
      for joint in [" ", "="] {
        expect run_correct("--no-data{joint}{marker} {gap_files}")
          == refusal(2, "--no-data: {reason} (see --help)")
      }
    }

    expect not io.exists("out")
  })
}
