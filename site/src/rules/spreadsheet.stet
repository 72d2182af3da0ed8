// Writes a table as a CSV file for a spreadsheet.
import csv

pub fn spreadsheet_of<T: csv.Csv>(rows: [T]) -> Text {
  var out = csv.Writer.for_people(',')
  out.write_header<T>()
  for row in rows { out.write_record(row) }

  // Without this byte-order mark, Excel garbles accented letters.
  "\u{feff}" + out.take_text()
}
