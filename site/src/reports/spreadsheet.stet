// Writes the CSV files that the page offers.
import csv

// It has the headings, and then a row of `cells` for each item.
pub fn as_csv<T>(headings: [Text], items: [T], cells: fn(T) -> List<Text>) -> Text {
  var out = csv.Writer.for_people(',')
  out.write_row(headings)
  for item in items { out.write_row(cells(item)) }

  // Without this mark, Excel misreads any name that isn't ASCII.
  "\u{feff}{out.take_text()}"
}
