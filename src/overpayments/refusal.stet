// Says why a case couldn't be decoded, in the names that the case uses.
import json

// The fields that say which month, program or fact an entry of a list is about.
const naming_fields: List<Text> = ["month", "name", "program", "from", "to", "fact"]

// An Error's own text is meant for a log, so it leaves out the names that come from the input.
pub fn text(error: json.Error, input: [u8]) -> Text {
  if error.path.is_empty() { return "{error.reason}" }
  message = "\"{error.path}\": {error.reason}"
  var names = names_beside(error.path, input)

  // A path cuts a long key short, and replaces a control character that's written as itself.
  if key_at(error, input) is some(key) and not error.path.ends_with(key) {
    names.push("written as \"{key}\"")
  }

  if names.is_empty() { message } else { "{message} ({names.join(", ")})" }
}

// Returns the names that a path such as changes[3].value leaves out, since they're values and not
// keys. Input that isn't JSON has none.
fn names_beside(path: Str, input: [u8]) -> List<Text> {
  options = json.Options { allow_duplicates: true, keep_deeper_raw: true }
  case = json.parse_with(input, options) catch _ { return [] }
  if path is "recovery.first_month" | "recovery.last_month" {
    return texts_in(case.at("recovery"), [path.trim_prefix("recovery.")])
  }

  (list, rest) = path.cut('[')
  index = rest?.cut(']').0.to_int() else return []
  texts_in(case.at(list).item(index), naming_fields)
}

fn texts_in(object: json.Node, fields: [Text]) -> List<Text> {
  fields.filter_map(field => object.at(field).as_text().map(name => "{field}: {json.quote(name)}"))
}

// Returns the key of the value that was rejected, as it's written between its quotes.
fn key_at(error: json.Error, input: [u8]) -> Text? {
  if error.cause is :missing { return none }
  before = try input[..try error.offset].trim_end().strip_suffix(":")
  unclosed = try before.trim_end().strip_suffix("\"")
  for at in reverse 1..unclosed.size {
    if unclosed[at] == '"' and unclosed[at - 1] != '\\' { return unclosed[at + 1..].utf8_lossy() }
  }

  none
}
