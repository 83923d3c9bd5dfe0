// A report's rows, as a table for the terminal or as CSV.
import csv
import unicode

// The first `text_columns` hold text, and the rest hold numbers.
pub data Sheet {
  headings: List<Text>,
  text_columns: Size,
  rows: List<List<Text>> = [],
  has_bare_numbers: Bool = false,  // Otherwise, CSV quotes all of a row that has a negative number.
}

pub fn Sheet.as_table(take self) -> Text {
  alignments = List.filled_by(@headings.size, at => if at < @text_columns {
    unicode.Align.left
  } else {
    unicode.Align.right
  })

  @rows.insert(0, @headings)
  unicode.format_table(@rows, alignments)
}

// Codes come from outside, so this marks any that a spreadsheet would run as a formula.
pub fn Sheet.as_csv(self) -> Text {
  var writer = csv.Writer.for_people(',', line_ending: :lf)
  writer.write_row(@headings)
  if not @has_bare_numbers {
    for row in @rows { writer.write_row(row) }
    return writer.take_text()
  }

  var text = writer.take_text()
  for row in @rows {
    writer.write_row(row[..@text_columns])
    text.add("{writer.take_text().trim_suffix("\n")},{row[@text_columns..].join(",")}\n")
  }

  text
}
