// The booth list as a file for a spreadsheet.
import csv
import ./booth_list { BoothRow }
import ./wording { in_meters }

pub fn as_csv(rows: [BoothRow]) -> Text {
  var sheet = csv.Writer.for_people(',', [:general, :words])
  sheet.write_row([
    "Booth", "Exhibitor", "Size", "Area (m²)", "Nearest exit", "Walk (m)", "Second exit",
    "Second walk (m)", "Way out",
  ])
  for row in rows {
    (walk, next_walk) = (row.walk.map(in_meters) else "", row.next_walk.map(in_meters) else "")
    sheet.write_row([
      "{row.number}",
      row.exhibitor,
      row.size,
      "{row.area}",
      row.exit,
      walk,
      row.next_exit,
      next_walk,
      row.verdict.label,
    ])
  }

  // Excel needs the byte-order mark to read the file as UTF-8.
  "\u{feff}{sheet.take_text()}"
}
