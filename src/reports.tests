// The rows are as in a raw CSV, with spaces between them.
fn source(name: Str, is_trusted: Bool, rows: Str) -> Source {
  Source { name, is_trusted, samples: raw_csv.parse(raw_csv.header + rows.replace(" ", "\n")) }
}

fn analyze(take sources: List<Source>) -> Analysis {
  Analysis.new(sources, Rules { offsets: [0, 500], tolerance: 50 })
}

// "base" runs east, and the three others cross it.
fn example() -> Analysis {
  analyze([
    source("base", true, "0,0,1000 100,0,2000"),
    source("late", false, "10,-10,1610 10,10,1610 10,20, 10,30,499"),
    source("odd", false, "20,-10,1400 20,10,1400"),
    source("deaf, \"old\"", false, "30,-10, 30,10,1300"),
  ])
}

fn lines_report(analysis: Analysis) -> List<Text> {
  var out = List<u8>()
  analysis.write_lines(bytes => out.extend(bytes))
  rows_of(out)
}

fn rows_of(report: [u8]) -> List<Text> { report.utf8_lossy().lines().map(row => Text(row)) }

test "the report on lines gives each choice, or why there's none" {
  expect lines_report(example()) == [
    "file,status,offset_ns,round,crossings,supporting,contradicting,note",
    "base,trusted,0,0,3,1,0,",
    "late,corrected,500,1,1,1,0,",
    "odd,unresolved,,,1,0,0,no_majority",
    `"deaf, ""old""",unresolved,,,1,0,0,no_chain`,
  ]
  expect example().summary() == "1 trusted, 1 corrected, 2 unresolved\n"
}

test "the report on crossings lists each under both of its lines" {
  var out = List<u8>()
  example().write_crossings(bytes => out.extend(bytes))
  expect rows_of(out)[1..] == [
    "base,1,late,1,10.0,0.0,1100,1610,-10,supports,no",
    "base,1,odd,1,20.0,0.0,1200,1400,,unresolved,no",
    `base,1,"deaf, ""old""",1,30.0,0.0,1300,,,no_echo,no`,
    "late,1,base,1,10.0,0.0,1610,1100,510,supports,yes",
    "odd,1,base,1,20.0,0.0,1400,1200,200,unresolved,yes",
    `"deaf, ""old""",1,base,1,30.0,0.0,,1300,,no_echo,no`,
  ]
}

test "a thickness is blank unless it's known" {
  var out = List<u8>()
  example().write_thicknesses(168.5, bytes => out.extend(bytes))
  expect rows_of(out)[1..] == [
    "base,1,0.0,0.0,1000,84.25,ok",
    "base,2,100.0,0.0,2000,168.50,ok",
    "late,1,10.0,-10.0,1610,93.52,ok",
    "late,2,10.0,10.0,1610,93.52,ok",
    "late,3,10.0,20.0,,,no_echo",
    "late,4,10.0,30.0,499,,negative",
    "odd,1,20.0,-10.0,1400,,unresolved",
    "odd,2,20.0,10.0,1400,,unresolved",
    `"deaf, ""old""",1,30.0,-10.0,,,no_echo`,
    `"deaf, ""old""",2,30.0,10.0,1300,,unresolved`,
  ]
}

test "trusted lines that disagree are disputed, and not adjusted" {
  analysis =
    analyze([source("a", true, "0,0,1000 9,0,1000"), source("b", true, "5,-5,1500 5,5,1500")])

  expect lines_report(analysis)[1..]
    == ["a,trusted,0,0,1,0,1,disputed", "b,trusted,0,0,1,0,1,disputed"]
  expect analysis.summary().lines()[1] == "a is disputed: its crossings are 0 for and 1 against"
}
