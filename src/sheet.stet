// A report's rows, as a table for the terminal or as CSV.
import csv
import unicode

// The first `text_columns` hold text, and the rest hold numbers.
pub data Sheet {
  headings: List<Text>,
  text_columns: Size,
  rows: List<List<Text>> = [],
  bare_columns: Size = 0,  // CSV never quotes this many columns of numbers, at the end of each row.
}

pub fn Sheet.as_table(take self) -> Text {
  alignments = List.filled_by(@headings.size, at => if at < @text_columns {
    unicode.Align.left
  } else {
    unicode.Align.right
  })

  @rows.insert(0, @headings)
  unicode.format_table(@rows, alignments)
}

// Codes come from outside, so the writer marks any that a spreadsheet would run as a formula. It
// also quotes every cell that it's given along with a negative number.
pub fn Sheet.as_csv(self) -> Text {
  var writer = csv.Writer.for_people(',', line_ending: :lf)
  writer.write_row(@headings)
  var text = writer.take_text()
  for row in @rows {
    first_bare = row.size - @bare_columns
    writer.append_to(edit text, line => line.write_row(row[..first_bare]))
    for number in row[first_bare..] { text.insert(text.size - 1, ",{number}") }
  }

  text
}
