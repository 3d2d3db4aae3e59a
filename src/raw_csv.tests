test "what's printed is parsed back" (samples: List<Sample>) {
  expect parse(header + samples.map(sample => row(sample)).join("")) == samples
}

test "a blank delay is a missing echo, and 0 is an echo" {
  expect parse("{header}-0.1,2,\n0,0,0\n") == [
    Sample { at: Point { x: -1, y: 20 }, delay: none },
    Sample { at: Point { x: 0, y: 0 }, delay: 0 },
  ]
}

test "a value that a file can't hold is refused, and not rounded" {
  bad = each("13421772.8,0,1", "0,-13421772.9,1", "0.05,0,1", ",0,1", "0,0,-1", "0,0,16777215")
  expect parse("{header}{bad}\n") fails csv.RecordError { line: 2, .. }
}

test "a misspelled delay column doesn't make every echo missing" {
  expect parse("x_m,y_m,delay\n0,0,5\n") fails csv.RecordError { column: "delay_ns", .. }
}

// What people and spreadsheets put in a column that `parse` doesn't need.
table Note  | cell: Str        | is_on_one_line: Bool {
  blank     | ""               | true
  word      | "crevasse"       | true
  quoted    | `"firn, wet"`    | true
  escaped   | `"2"" of snow"`  | true
  ditto     | `"`              | false
  two_lines | "\"up\ndown\""   | false
  windows   | "\"up\r\ndown\"" | false
  old_mac   | "\"up\rdown\""   | false
}

data NotedRow { sample: Sample, note: Note, has_gap_before: Bool }

test "each line that holds a value is one sample, or else the first bad row is named" (
  heading: Note,
  rows: List<NotedRow>,
) {
  ending = each("\n", "\r\n")
  is_note_first = each(false, true)
  var lines: List<(Text, Note)> = [(header, heading)]
  for one in rows {
    if one.has_gap_before { lines.push((",,", :blank)) }
    lines.push((row(one.sample), one.note))
  }

  text = lines
    .map(((cells, note)) => {
      if is_note_first {
        "{note.cell},{cells.trim_end()}"
      } else {
        "{cells.trim_end()},{note.cell}"
      }
    })
    .join(ending)

  if lines.find_where(((_, note)) => not note.is_on_one_line) is some(index) {
    expect refusal_of(text)?.ends_with(", on line {index + 1}") == true
  } else {
    expect parse(text) == rows.map(one => one.sample)
  }
}

fn refusal_of(text: Str) -> Text? {
  _ = parse(text) catch e { return "{e}" }
  none
}

test "a line break is named at its row, and other mistakes with quotes keep their own reason" {
  (note, reason) = each(
    ("\"\n2,0,7,\"firn\"", "a quote opens a cell that has a line break in it, on line 3"),
    ("\"\n2,0,7,", "a quote isn't closed, on line 3"),
    ("2\" of snow", "an unquoted cell contains a quote, on line 3"),
  )

  expect refusal_of("x_m,y_m,delay_ns,note\n0,0,7,\n1,0,7,{note}\n")?.starts_with(reason) == true
}
