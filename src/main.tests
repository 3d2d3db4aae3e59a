// These tests run the real main on a simulated machine, with the real C module.
import server/scenarios { CommandResult, run_command, write_file }

fn with_tool(scene: fn()) { scenarios.run(main, autostart: false, scene) }

// Packs a survey file from rows such as "0,0,1000", with spaces between them.
fn pack_line(name: Str, rows: Str) {
  write_file("rows.csv", raw_csv.header + rows.replace(" ", "\n"))
  expect run_command("pack rows.csv --out {name}") == CommandResult {}
}

fn refusal(exit_code: u8, message: Str) -> CommandResult {
  CommandResult { exit_code, stderr: "icecross: {message}\n" }
}

test "a packed line is dumped with its raw values" with scenarios {
  with_tool(() => {
    pack_line("a.icr", "0,-0.5,1000 10.5,2, 20,4,0")
    expect run_command("dump a.icr")
      == CommandResult { stdout: "x_m,y_m,delay_ns\n0.0,-0.5,1000\n10.5,2.0,\n20.0,4.0,0\n" }
  })
}

test "pack and dump say what's wrong" with scenarios {
  with_tool(() => {
    write_file("bad.csv", "x_m,y_m,delay_ns\n0,0,-1\n")
    expect run_command("pack bad.csv --out a.icr") == refusal(
      1,
      "bad.csv: delay_ns: has to be from 0 to 16777214, or blank for a missing echo, on line 2",
    )
    expect run_command("dump a.icr") == refusal(2, "a.icr: no such file or folder")
    expect run_command("dump bad.csv") == refusal(1, "bad.csv: it isn't a survey file")

    write_file("good.csv", "x_m,y_m,delay_ns\n0,0,1\n")
    expect run_command("pack good.csv --out ./good.csv")
      == refusal(2, "good.csv: the output would replace it")
    expect run_command("pack good.csv --out nowhere/a.icr")
      == refusal(3, "couldn't write the output: nowhere/a.icr: no such file or folder")
  })
}

test "compare reports on every file, and fails if one is damaged" with scenarios {
  with_tool(() => {
    pack_line("a.icr", "0,0,1000 10,0,")
    agreement = "a.icr: the readers agree on 2 samples, 1 with no echo\n"
    expect run_command("compare a.icr") == CommandResult { stdout: agreement }

    write_file("cut.icr", "ICR1 and no more")
    expect run_command("compare cut.icr a.icr") == CommandResult {
      exit_code: 1,
      stdout: "cut.icr: its size doesn't match its count of samples\n{agreement}",
      stderr: "icecross: 1 of 2 files failed the comparison\n",
    }
  })
}
