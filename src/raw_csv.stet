// A line's raw values as CSV, which `pack` reads and `dump` prints.
import csv
import ./survey { Coordinate, Delay, Point, Sample }

pub const header = "x_m,y_m,delay_ns\n"

type Meters = Decimal(1)

type Position = Meters
  where -13_421_772.8 <= it <= 13_421_772.7, "has to be from -13421772.8 to 13421772.7"

type Nanoseconds = Int
  where 0 <= it <= 16_777_214, "has to be from 0 to 16777214, or blank for a missing echo"

data Row { x_m: Position, y_m: Position, delay_ns: Nanoseconds? }
Row is csv.Csv

// The row that begins on this line doesn't end on it.
pub data LineBreak { line: Size }

LineBreak is Shown {
  fn text(self) -> LogLine {
    "a quote opens a cell that has a line break in it, on line {@line}"
  }
}

// CSV allows a line break between quotes, but then two ditto marks swallow the rows between them.
fn refuse_line_breaks(text: Str) {
  if not text.has('"') { return }
  var reader = csv.reader(text, ',')
  loop {
    has_row = reader.next() catch e {
      // A mistake that's on the row's own line is left for `decode` to describe.
      if e.line > reader.line { fail LineBreak { line: reader.line } }
      return
    }

    if not has_row { return }
    if reader.row.any(cell => cell.has('\n') or cell.has('\r')) {
      fail LineBreak { line: reader.line }
    }
  }
}

pub fn parse(text: Str) -> List<Sample> {
  refuse_line_breaks(text)
  csv.decode<Row>(text, ',').map(row => Sample {
    at: Point { x: Coordinate(row.x_m.units), y: Coordinate(row.y_m.units) },
    delay: row.delay_ns.map(delay => Delay(delay)),
  })
}

pub fn row(sample: Sample) -> Text { "{point_cells(sample.at)},{delay_cell(sample.delay)}\n" }

pub fn point_cells(point: Point) -> Text { "{Meters.units(point.x)},{Meters.units(point.y)}" }

pub fn delay_cell(delay: Delay?) -> Text {
  if delay is some(ns) { "{ns}" } else { "" }
}
