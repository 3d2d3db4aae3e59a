// `pack`, `dump` and `compare`, and how every command takes a path. command_tests/ has the rest.
import file_details
import server/scenarios { CommandResult, read_file, read_file_bytes, run_command, write_file }
import ./command_tests/surveys { difference, misread_late, pack_from_spreadsheets, pack_survey }
import ./command_tests/tool { correct_command, pack_line, refusal, run_correct, with_tool }

test "a packed line is dumped with its raw values" with scenarios {
  with_tool(() => {
    pack_line("a.icr", "0,-0.5,1000 10.5,2, 20,4,0")
    expect run_command("dump a.icr")
      == CommandResult { stdout: "x_m,y_m,delay_ns\n0.0,-0.5,1000\n10.5,2.0,\n20.0,4.0,0\n" }
  })
}

test "pack finds its columns by name, and never replaces the CSV" with scenarios {
  with_tool(() => {
    pack_from_spreadsheets()
    expect run_command("dump t.icr") == CommandResult {
      stdout: "x_m,y_m,delay_ns\n0.0,0.0,10000\n9000.0,0.0,10000\n9000.1,-0.5,\n",
    }

    before = read_file("t.csv")
    expect run_command("pack t.csv --out ./t.csv")
      == refusal(2, "t.csv: the output would replace it")
    expect read_file("t.csv") == before
  })
}

test "ditto marks don't make pack drop the rows between them" with scenarios {
  with_tool(() => {
    write_file(
      "notes.csv",
      """
        x_m,y_m,delay_ns,note
        0,0,9000,crevasse
        10,0,9010,"
        20,0,9020,
        30,0,9030,"
        40,0,9040,

        """,
    )
    expect run_command("pack notes.csv --out notes.icr")
      == refusal(1, "notes.csv: a quote opens a cell that has a line break in it, on line 3")
    expect not io.exists("notes.icr")
  })
}

test "pack and dump say what's wrong" with scenarios {
  with_tool(() => {
    write_file("bad.csv", "x_m,y_m,delay_ns\n0,0,-1\n")
    expect run_command("pack bad.csv --out a.icr") == refusal(
      1,
      "bad.csv: delay_ns: has to be from 0 to 16777214, or blank for a missing echo, on line 2",
    )
    expect run_command("dump a.icr") == refusal(2, "a.icr: no such file or folder")
    expect run_command("dump bad.csv") == refusal(1, "bad.csv: it isn't a survey file")

    write_file("good.csv", "x_m,y_m,delay_ns\n0,0,1\n")
    expect run_command("pack good.csv --out ./good.csv")
      == refusal(2, "good.csv: the output would replace it")
    expect run_command("pack good.csv --out nowhere/a.icr")
      == refusal(3, "couldn't write the output: nowhere/a.icr: no such file or folder")
  })
}

test "compare reports on every file, and fails if one is damaged" with scenarios {
  with_tool(() => {
    pack_line("a.icr", "0,0,1000 10,0,")
    agreement = "a.icr: the readers agree on 2 samples, 1 with no echo\n"
    expect run_command("compare a.icr") == CommandResult { stdout: agreement }

    write_file("cut.icr", "ICR1 and no more")
    expect run_command("compare cut.icr a.icr") == CommandResult {
      exit_code: 1,
      stdout: "cut.icr: its size doesn't match its count of samples\n{agreement}",
      stderr: "icecross: 1 of 2 files failed the comparison\n",
    }
  })
}

test "compare goes on past a file that isn't a survey" with scenarios {
  with_tool(() => {
    pack_from_spreadsheets()
    expect run_command("compare t.icr t.csv old/a.icr") == CommandResult {
      exit_code: 1,
      stdout: """
        t.icr: the readers agree on 3 samples, 1 with no echo
        t.csv: it isn't a survey file
        old/a.icr: the readers agree on 2 samples, 0 with no echo

        """,
      stderr: "icecross: 1 of 3 files failed the comparison\n",
    }
  })
}

test "compare fails if the readers differ" with scenarios {
  with_tool(() => {
    pack_survey()
    OldFormat.read.answer_next(misread_late)
    expect run_command("compare late") == CommandResult {
      exit_code: 1,
      stdout: "{difference}\n",
      stderr: "icecross: 1 of 1 file failed the comparison\n",
    }
  })
}

test "a file's name can't forge a line of output, or control the terminal" with scenarios {
  with_tool(() => {
    pack_survey()
    (name, shown) = each(("a\nb", `a\x0ab`), ("a\u{1b}[8m", `a\x1b[8m`), ("Sør 2", "Sør 2"))
    write_file(name, read_file_bytes("late") else panic("it was packed"))
    expect run_command("compare '{name}'").stdout
      == "{shown}: the readers agree on 4 samples, 1 with no echo\n"
    expect run_correct("--trusted '{name}' base").stdout.lines()[1]
      == "{shown} is disputed: its places are 0 for and 1 against"
    expect run_correct("--trusted '{name}' late").stdout.lines()[1] == "late is a copy of {shown}"
    expect run_correct("--trusted late '{name}'").stdout.lines()[1] == "{shown} is a copy of late"
  })
}

test "an output that's out of reach isn't blamed on the input" with scenarios {
  with_tool(() => {
    pack_survey()
    io.make_folders("shut")
    file_details.chmod("shut", 0)
    expect run_command("pack rows.csv --out shut/a.icr")
      == refusal(3, "couldn't write the output: shut/a.icr: access is denied")
    expect run_correct("--trusted base", reports: "shut").exit_code == 3
    expect run_command("pack shut/a.csv --out a.icr") == refusal(2, "shut/a.csv: access is denied")
  })
}

test "a path that can't be used exits with 2 as an input, and 3 as an output" with scenarios {
  with_tool(() => {
    pack_survey()
    io.make_folders("shut")
    file_details.chmod("shut", 0)
    file_details.make_symlink("loop", "loop")

    path = each("shut/a", "loop", "late/a", "a".repeat(300))
    (command, exit_code) = each(
      ("pack {path} --out new", 2),
      ("dump {path}", 2),
      ("compare {path}", 2),
      (correct_command("--trusted {path}"), 2),
      ("pack rows.csv --out {path}", 3),
      (correct_command("--trusted base", reports: path), 3),
    )

    expect run_command(command).exit_code == exit_code
  })
}
