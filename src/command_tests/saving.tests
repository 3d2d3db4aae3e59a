// What's in the folder of reports after a run that's refused, fails or meets another.
import server/scenarios { check_concurrent, run_command }
import ../old_format { OldFormat }
import ../raw_csv
import ./surveys { base_values, difference, misread_late, pack_survey, survey_offsets }
import ./tool {
  correct_command, pack_line, refusal, run_correct, saved_report, saved_reports, with_tool,
}

test "no report replaces an input" with scenarios {
  with_tool(() => {
    pack_survey()
    name = each("lines.csv", "crossings.csv", "thickness.csv", "campaigns.csv")
    pack_line(name, "0,0,1")
    files = each("--trusted {name} --others base", "--trusted base --others {name}")
    expect run_correct(files, reports: ".") == refusal(2, "{name}: the output would replace it")
    expect run_command("dump {name}").stdout == "{raw_csv.header}0.0,0.0,1\n"
  })
}

const first_run = correct_command("--trusted base --others late", survey_offsets)

const second_run =
  correct_command("--trusted late --others base --campaign old early", survey_offsets)

test "two runs into one folder act as if one ran after the other" with scenarios {
  with_tool(() => {
    pack_survey()
    check_concurrent(first_run, second_run)
  })
}

test "whatever fails, the folder never mixes two runs' reports" with scenarios {
  with_tool(() => {
    pack_survey()
    expect run_command(second_run).exit_code == 0
    after = saved_reports()
    expect run_command(first_run).exit_code == 0
    before = saved_reports()

    var exit_code = 0
    simulate(() => { exit_code = run_command(second_run).exit_code })

    now = saved_reports()
    expect [before, after].any(run => every at, report in now {
      report is none or report == run[at]
    })

    if saved_report("lines.csv") is not none { expect now == before or now == after }
    if exit_code == 0 { expect now == after }
  })
}

test "correct leaves the folder as it was if the readers differ" with scenarios {
  with_tool(() => {
    pack_survey()
    if each(false, true) { expect run_command(second_run).exit_code == 0 }
    before = saved_reports()

    OldFormat.read.answer_next(base_values)
    OldFormat.read.answer_next(misread_late)
    trust = each("--trusted", "--others")
    expect run_correct("--trusted base {trust} late") == refusal(1, difference)
    expect saved_reports() == before
  })
}
