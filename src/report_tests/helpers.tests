// Makes an analysis from rows of text, and reads its reports.
import ../analysis { Analysis }
import ../archive { Source }
import ../no_data { Marker }
import ../raw_csv
import ../reports { Report, ThicknessOptions }
import ../vote { Rules }

// The rows are as in a raw CSV, with spaces between them.
pub fn source(name: Str, is_trusted: Bool, rows: Str) -> Source {
  Source { name, is_trusted, samples: raw_csv.parse(raw_csv.header + rows.replace(" ", "\n")) }
}

pub fn analyze(take sources: List<Source>) -> Analysis {
  Analysis.new(sources, Rules { offsets: [0, 500], tolerance: 50 })
}

// The report's header and rows.
pub fn rows_of(analysis: Analysis, report: Report, marker: Marker? = none) -> List<Text> {
  var out = List<u8>()
  report.write(analysis, ThicknessOptions { speed: 168.5, marker }, bytes => out.extend(bytes))
  out.utf8_lossy().lines().map(row => Text(row))
}

pub fn printed(analysis: Analysis, marker: Marker? = none) -> Text {
  reports.summary(analysis, [], ThicknessOptions { speed: 168.5, marker })
}
