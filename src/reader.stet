// Reads a grid from JSON, or says where it's wrong. The rules that it has to meet are on its types.
import json
import ./grid { Grid }
import ./names { first_repeat }

// It's strict, because a misspelled "exempt" that was skipped would schedule a hospital.
pub fn parse(source: [u8]) -> Grid {
  json.decode_strict<Grid>(source) catch e { fail with_places_of_repeat(e, source) }
}

// A `where` has a fixed message, so this reads the refused list's names again to say which two.
fn with_places_of_repeat(refusal: json.Error, source: [u8]) -> json.Error {
  if refusal.reason != "two have the same name" { return refusal }

  // The path has the list's key as it was written, with any escapes.
  list = json.unquote("\"{refusal.path}\"") else panic("it was read as a key")

  // The first reading stopped at this list, so this one has to overlook any mistake after it.
  document = json.parse_with(source, json.Options { allow_duplicates: true, keep_deeper_raw: true })
  field = document.root().entries().first_where(each => each.name == list) else panic("it was read")
  names = field.value.items().map(entry => entry.at("name").text())
  (earlier, later) = first_repeat(names) else panic("the list was refused for one")
  reason: LogLine = "{refusal.reason}, {list}[{earlier}] and {list}[{later}]"
  json.Error { ..refusal, path: list, reason }.with_logged_path("{list}")
}
