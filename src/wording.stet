// Phrases and tables that the report's sections share. Names come from the rider's files, so their
// control characters are replaced before they reach a terminal.

import printf
import unicode
import ./route { Stretch }
import ./setups { Setup }

pub fn setup_name(setup: Setup) -> Text {
  printf.replace_control_chars("axle {setup.axle.name}, seat {setup.seat.name}")
}

// Stretches are numbered, since a street's name may come up more than once.
pub fn stretch_name(stretches: [Stretch], at: Size) -> Text {
  printf.replace_control_chars("{at + 1}. {stretches[at].name}")
}

pub fn section(title: Str, rows: [List<Text>], alignments: [unicode.Align]) -> Text {
  lines = unicode.format_table(rows, alignments).lines().map(line => "  {line}\n")
  "{title}\n{lines.join("")}"
}
