// How the options of `correct` change a line's offset.
import server/scenarios { CommandResult }
import ./surveys { camp_files, lines_header, pack_camp, pack_survey, survey_offsets }
import ./tool { column, pack_line, report_rows, run_correct, saved_report, with_tool }

test "correct writes its four reports" with scenarios {
  with_tool(() => {
    pack_survey()
    expect run_correct(
      "--speed 200 --others far early --trusted base --others late",
      survey_offsets,
    ) == CommandResult { stdout: "1 trusted, 2 corrected, 1 unresolved\n" }

    expect saved_report("lines.csv") == """
      {lines_header}far,unresolved,,,0,0,0,no_chain,,
      early,corrected,-300,2,1,1,0,,,-300
      base,trusted,0,0,1,1,0,,,0
      late,corrected,500,1,2,2,0,,,500

      """
    expect saved_report("campaigns.csv")
      == "campaign,offset_ns,round,members,corrected,votes,median_ns,note\n"
    expect saved_report("crossings.csv") == """
      file,sample,other_file,other_sample,x_m,y_m,delay_ns,other_delay_ns,implied_offset_ns,verdict,voted,place
      early,1,late,2,10.0,20.0,1000,1800,-300,supports,yes,1
      base,1,late,1,10.0,0.0,1100,1600,0,supports,no,1
      late,1,base,1,10.0,0.0,1600,1100,500,supports,yes,1
      late,2,early,1,10.0,20.0,1800,1000,500,supports,no,1

      """
    expect saved_report("thickness.csv") == """
      file,sample,x_m,y_m,delay_ns,thickness_m,status
      far,1,900.0,900.0,1000,,unresolved
      early,1,0.0,20.0,1000,130.00,ok
      early,2,20.0,20.0,1000,130.00,ok
      base,1,0.0,0.0,1000,100.00,ok
      base,2,100.0,0.0,2000,200.00,ok
      late,1,10.0,-10.0,1600,110.00,ok
      late,2,10.0,10.0,1600,110.00,ok
      late,3,10.0,30.0,2000,150.00,ok
      late,4,10.0,40.0,,,no_echo

      """
  })
}

test "only a listed offset is chosen, and only within the tolerance" with scenarios {
  with_tool(() => {
    pack_line("base", "0,0,1000")
    pack_line("near", "0,0,1050")
    (offsets, tolerance, row) = each(
      ([0][..], 50, "near,corrected,0,1,1,1,0,"),
      ([0][..], 49, "near,unresolved,,,1,0,0,no_majority"),
      ([500][..], 50, "near,unresolved,,,1,0,0,no_majority"),
      ([0, 100][..], 50, "near,unresolved,,,1,0,0,tied"),
    )

    expect run_correct("--others near --trusted base", offsets, tolerance).exit_code == 0
    expect report_rows("lines.csv")[0] == "{row},,50"
  })
}

test "--max-gap breaks a chain that rests on a long gap" with scenarios {
  with_tool(() => {
    pack_survey()
    files = each("--trusted base --others late early", "--others early late --trusted base")
    expect run_correct("{files} --max-gap 100", survey_offsets).stdout
      == "1 trusted, 2 corrected, 0 unresolved\n"
    expect run_correct("{files} --max-gap 99", survey_offsets).stdout
      == "1 trusted, 0 corrected, 2 unresolved\n"
  })
}

test "without --max-gap, no gap is too long" with scenarios {
  with_tool(() => {
    pack_line("base", "-13421772.8,-13421772.8,1000 13421772.7,13421772.7,1000")
    pack_line("late", "0,0,1500")
    expect run_correct("--trusted base --others late", survey_offsets).stdout
      == "1 trusted, 1 corrected, 0 unresolved\n"
  })
}

// Each line begins with a lost fix, and a.icr is 400 ns late.
fn pack_lost_fixes() {
  pack_line("t.icr", "0,0,10000 500000,800000,10000 509000,800000,10000")
  pack_line("a.icr", "0,0,10400 501000,799950,10400 501000,803000,10400")
}

test "with --max-gap, a lost fix is no evidence, but keeps its row" with scenarios {
  with_tool(() => {
    pack_lost_fixes()
    expect run_correct("--trusted t.icr --max-gap 100 --others a.icr")
      == CommandResult { stdout: "1 trusted, 0 corrected, 1 unresolved\n" }
    expect report_rows("crossings.csv")[0] == "t.icr,1,a.icr,1,0.0,0.0,,,,no_echo,no,1"
    expect report_rows("thickness.csv")[0] == "t.icr,1,0.0,0.0,10000,842.50,ok"

    expect run_correct("--trusted t.icr --others a.icr").exit_code == 0
    expect report_rows("crossings.csv")[0] == "t.icr,1,a.icr,1,0.0,0.0,10000,10400,0,supports,no,1"
  })
}

test "a camp doesn't outvote the rest of a line" with scenarios {
  with_tool(() => {
    pack_camp()
    expect run_correct(camp_files)
      == CommandResult { stdout: "1 trusted, 1 corrected, 0 unresolved\n" }
    expect report_rows("lines.csv")
      == ["base.icr,trusted,0,0,7,3,1,,,0", "line.icr,corrected,400,1,7,3,1,,,400"]
  })
}

test "--vote-distance sets the places in crossings.csv, and can't be negative" with scenarios {
  with_tool(() => {
    pack_camp()
    refused = run_correct("--vote-distance -1 {camp_files}", offsets: [0])
    expect refused.exit_code == 2 and refused.stdout == ""
    expect refused.stderr.contains("vote-distance")

    (option, numbers) = each(
      ("", "1111234"),
      ("--vote-distance 0", "1234567"),
      ("--vote-distance 600", "1111222"),
      ("--vote-distance 970", "1111111"),
    )

    expect run_correct("{option} {camp_files}", offsets: [400]).exit_code == 0
    expect column("crossings.csv", "place").join("") == numbers.repeat(2)
  })
}

test "without --vote-distance, a place reaches 500 m" with scenarios {
  with_tool(() => {
    pack_camp()
    pack_line("line.icr", "0,0,10000 500,0,10000 1000.1,0,10000")
    expect run_correct(camp_files, offsets: [0]).exit_code == 0
    expect column("crossings.csv", "place")[3..] == ["1", "1", "2"]
  })
}

test "the distance decides how many votes the camp and the rest have" with scenarios {
  with_tool(() => {
    pack_camp()
    (offsets, option, counts, row) = each(
      ([400][..], "", "1 corrected, 0", "corrected,400,1,7,3,1,,,400"),
      (
        [0, 400][..],
        "--vote-distance 600",
        "0 corrected, 1",
        "unresolved,,,7,0,0,no_majority,,200",
      ),
      ([0][..], "--vote-distance 970", "1 corrected, 0", "corrected,0,1,7,1,0,,,0"),
    )

    expect run_correct("{option} {camp_files}", offsets)
      == CommandResult { stdout: "1 trusted, {counts} unresolved\n" }
    expect report_rows("lines.csv")[1] == "line.icr,{row}"
  })
}

test "--min-votes counts a line's places, and can't be less than 1" with scenarios {
  with_tool(() => {
    pack_camp()
    refused = run_correct("{camp_files} --min-votes {each(0, -1)}", offsets: [400])
    expect refused.exit_code == 2 and refused.stderr.contains("min-votes")
    expect saved_report("lines.csv") is none

    (least, row) = each((4, "corrected,400,1,7,3,1,"), (5, "unresolved,,,7,0,0,too_few"))
    expect run_correct("{camp_files} --min-votes {least}", offsets: [400]).exit_code == 0
    expect report_rows("lines.csv")[1] == "line.icr,{row},,400"
  })
}
