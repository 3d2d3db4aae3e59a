// Examples of each report. report_tests/ tries them on drawn surveys.
import ./report_tests/helpers { analyze, printed, rows_of, source }

// "base" runs east, and the three others cross it.
fn example() -> Analysis {
  analyze([
    source("base", true, "0,0,1000 100,0,2000"),
    source("late", false, "10,-10,1610 10,10,1610 10,20, 10,30,499"),
    source("odd", false, "20,-10,1400 20,10,1400"),
    source("deaf, \"old\"", false, "30,-10, 30,10,1300"),
  ])
}

test "the report on lines gives each choice, or why there's none" {
  expect rows_of(example(), :lines) == [
    "file,status,offset_ns,round,crossings,supporting,contradicting,note,campaign,estimate_ns",
    "base,trusted,0,0,3,1,0,,,-10",
    "late,corrected,500,1,1,1,0,,,510",
    "odd,unresolved,,,1,0,0,no_majority,,200",
    `"deaf, ""old""",unresolved,,,1,0,0,no_chain,,`,
  ]
  expect printed(example()) == "1 trusted, 1 corrected, 2 unresolved\n"
}

test "the report on crossings lists each under both of its lines" {
  expect rows_of(example(), :crossings)[1..] == [
    "base,1,late,1,10.0,0.0,1100,1610,-10,supports,no,1",
    "base,1,odd,1,20.0,0.0,1200,1400,,unresolved,no,1",
    `base,1,"deaf, ""old""",1,30.0,0.0,1300,,,no_echo,no,1`,
    "late,1,base,1,10.0,0.0,1610,1100,510,supports,yes,1",
    "odd,1,base,1,20.0,0.0,1400,1200,200,unresolved,yes,1",
    `"deaf, ""old""",1,base,1,30.0,0.0,,1300,,no_echo,no,1`,
  ]
}

test "a thickness is blank unless it's known" {
  expect rows_of(example(), :thickness)[1..] == [
    "base,1,0.0,0.0,1000,84.25,ok",
    "base,2,100.0,0.0,2000,168.50,ok",
    "late,1,10.0,-10.0,1610,93.52,ok",
    "late,2,10.0,10.0,1610,93.52,ok",
    "late,3,10.0,20.0,,,no_echo",
    "late,4,10.0,30.0,499,,negative",
    "odd,1,20.0,-10.0,1400,,unresolved",
    "odd,2,20.0,10.0,1400,,unresolved",
    `"deaf, ""old""",1,30.0,-10.0,,,no_echo`,
    `"deaf, ""old""",2,30.0,10.0,1300,,unresolved`,
  ]
}
