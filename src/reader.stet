// Reads a grid from JSON, or says where it's wrong. The rules that it has to meet are on its types.
import json
import ./grid { Grid }
import ./names

// It's strict, because a misspelled "exempt" that was skipped would schedule a hospital.
pub fn parse(source: [u8]) -> Grid {
  json.decode_strict<Grid>(source) catch e { fail with_places_of_repeat(e, source) }
}

// A `where` has a fixed message, so this reads the refused list's names again to say which two. A
// NamedList's names are tested before its other rules, so if two match, that's why it was refused.
fn with_places_of_repeat(refusal: json.Error, source: [u8]) -> json.Error {
  is_nested = refusal.path.has('[') or refusal.path.has('.')
  if is_nested or not refusal.has_own_message() { return refusal }

  // The path has the list's key as it was written, with any escapes.
  list = json.unquote("\"{refusal.path}\"") else panic("it was read as a key")
  (earlier, later) = names.first_repeat(names_in(source, list)) else return refusal
  reason: LogLine = "{refusal.reason}, {list}[{earlier}] and {list}[{later}]"
  json.Error { ..refusal, path: list, reason }.with_logged_path("{list}")
}

// Returns the names of the entries under one of the grid's keys. The peak and the levels have none.
fn names_in(source: [u8], key: Str) -> List<Text> {
  // The first reading stopped at this key, so this one has to overlook any mistake after it.
  document = json.parse_with(source, json.Options { allow_duplicates: true, keep_deeper_raw: true })
  field = document.root().entries().first_where(each => each.name == key) else panic("it was read")
  entries = field.value.as_list() else return []
  entries.filter_map(entry => entry.at("name").as_text().map(name => copy name))
}
