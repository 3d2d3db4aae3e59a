// A line's raw values as CSV, which `pack` reads and `dump` prints.
import csv
import ./survey { Coordinate, Delay, Point, Sample }

pub const header = "x_m,y_m,delay_ns\n"

type Meters = Decimal(1)

type Position = Meters
  where -13_421_772.8 <= it <= 13_421_772.7, "has to be from -13421772.8 to 13421772.7"

type Nanoseconds = Int
  where 0 <= it <= 16_777_214, "has to be from 0 to 16777214, or blank for a missing echo"

data Row { x_m: Position, y_m: Position, delay_ns: Nanoseconds? }
Row is csv.Csv

pub fn parse(text: Str) -> List<Sample> {
  csv.decode<Row>(text, ',').map(row => Sample {
    at: Point { x: Coordinate(row.x_m.units), y: Coordinate(row.y_m.units) },
    delay: row.delay_ns.map(delay => Delay(delay)),
  })
}

pub fn row(sample: Sample) -> Text { "{point_cells(sample.at)},{delay_cell(sample.delay)}\n" }

pub fn point_cells(point: Point) -> Text { "{Meters.units(point.x)},{Meters.units(point.y)}" }

pub fn delay_cell(delay: Delay?) -> Text {
  if delay is some(ns) { "{ns}" } else { "" }
}
