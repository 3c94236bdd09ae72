// Reads a route from a CSV file, which has a row for each stretch.

import csv
import ./mistake { Mistake }
import ./route { Route, Stretch }

// Why a file isn't a correct route with one of the separators.
data Refusal { message: Text, spans_lines: Bool = false }

// The cells of a file, row by row, as the CSV library defines them. The header comes first.
spec fn written_rows(text: Str, separator: u8) -> List<List<List<u8>>> {
  csv.table_of(csv.without_bom(text, true), separator)
}

// How many rows there are below the header, apart from the blank ones.
spec fn filled_rows(text: Str, separator: u8) -> Int {
  csv.filled_rows(csv.after_records(csv.without_bom(text, true), separator, false, 1), separator)
}

spec fn are_on_one_line(rows: [List<List<u8>>]) -> Bool {
  every row in rows {
    every cell in row { not cell.has('\n') and not cell.has('\r') }
  }
}

// The ones that `csv.guess_separator` chooses from.
const separators: List<csv.Separator> = [',', ';', '\t', '|']

pub fn parse(text: Str) -> Route {
  // A route is only refused if no separator makes it a correct one.
  claim if fails {
    every separator in separators { not (parse_with(text, separator) returns _) }
  }

  claim if succeeds {
    any separator in separators {
      parse_with(text, separator) returns stretches and identical(stretches, result)
    }
  }

  // The likeliest can be wrong, since an unused column's heading may list the route's columns too.
  var refusals = List<Refusal>()
  for separator in likeliest_first(text) {
    return parse_with(text, separator) catch refusal {
      refusals.push(refusal)
      continue
    }
  }

  // A cell that spans lines may be behind the other refusals, and may have misled the guess.
  reported = refusals.first_where(refusal => refusal.spans_lines) else refusals[0]
  fail Mistake { message: reported.message }
}

// The library's guess only counts cells, which a list in a note can mislead, so it only breaks
// ties.
fn likeliest_first(text: Str) -> List<csv.Separator> {
  guessed = csv.guess_separator(text)
  separators.sorted_by(separator => (-columns_found(text, separator), separator != guessed))
}

// How many of the route's columns the header has, if it's split at this separator.
fn columns_found(text: Str, separator: csv.Separator) -> Int {
  var reader = csv.reader(text, separator)
  _ = reader.next() catch _ { return 0 }
  csv.column_names<Stretch>().count(name => reader.row.any(heading => heading.trim() == name))
}

fn parse_with(text: Str, separator: csv.Separator) -> Route {
  // No row is hidden inside another's cell, and none is skipped unless it's blank.
  claim if succeeds { are_on_one_line(written_rows(text, separator)) }
  claim if succeeds {
    filled_rows(text, separator) <= result.size < written_rows(text, separator).size
  }

  // A Portuguese spreadsheet saves 2,5 for 2.5, and puts semicolons between the cells.
  options = csv.RecordOptions {
    trim_cells: true,
    decimal_mark: if separator == ';' { :comma } else { :point },
  }

  refuse_cells_spanning_lines(text, separator)
  stretches = csv.decode<Stretch>(text, separator, options) catch e {
    fail Refusal { message: "{e}" }
  }

  if stretches.is_empty() { fail Refusal { message: "the route has no stretches" } }
  stretches
}

// Two stray quotes are valid CSV, and join the rows between them into one cell, however steep those
// were. A file can't show whether that was meant, so no cell may span lines.
fn refuse_cells_spanning_lines(text: Str, separator: csv.Separator) {
  spec max_cells = csv.reader(text, separator).max_cells
  claim if csv.is_table(csv.without_bom(text, true), separator, max_cells) {
    succeeds == are_on_one_line(written_rows(text, separator))
  }

  // A row that isn't valid CSV is the decoder's to point out.
  var reader = csv.reader(text, separator)
  while reader.next() catch _ { return } {
    // The cells before this one are each on one line, so it begins on its row's line.
    if reader.row.any(cell => cell.has('\n') or cell.has('\r')) {
      message = "a cell on line {reader.line} spans lines"
      fail Refusal {
        message: "{message}. Check its quotes, and keep it on one line",
        spans_lines: true,
      }
    }
  }
}
