// Reads a JSON file that someone wrote by hand.

import json { Json }
import ./mistake { Mistake }

// Unknown names are refused, since a misspelled "bags" or "balance_deg" would otherwise be ignored.
pub fn decode<T: Json + Owned>(source: [u8]) -> T {
  json.decode_strict<T>(source) catch e { fail Mistake { message: describe(e, source) } }
}

// The library places a syntax error by its byte, which is no help to someone in a text editor.
fn describe(error: json.Error, source: [u8]) -> Text {
  if error.cause is :not_json and error.offset is some(offset) {
    line = source.first_items(offset).count(byte => byte == '\n') + 1
    return "line {line}: this isn't valid JSON"
  }

  "{error}"
}
