// Says why a case couldn't be decoded, in the names that the case uses. A refusal is the path to
// the wrong value and the reason, and then, in parentheses, the names that the path doesn't show.
import json

// The fields that say which month, program or fact an entry of a list is about.
const naming_fields: List<Text> = ["month", "name", "program", "from", "to", "fact"]

// Every other month in a case is a key, which its path shows, or is in an entry of a list.
const recovery_months: List<Text> = ["first_month", "last_month"]

// The input has been refused already, and is read again only for its names. So this has to accept
// what it may have been refused for.
const lenient = json.Options {
  allow_duplicates: true,  // a field that's given twice
  keep_deeper_raw: true,   // a wrong value that's nested very deeply
}

// An Error's own text is meant for a log, so it leaves out the names that come from the input.
pub fn text(error: json.Error, input: [u8]) -> Text {
  if error.path.is_empty() { return "{error.reason}" }
  message = "\"{error.path}\": {error.reason}"
  var names = names_in_values(error.path, input)

  // A path cuts a long key short, and replaces a control character that's written as itself.
  if rejected_key(error, input) is some(key) and not error.path.ends_with(key) {
    names.push("written as \"{key}\"")
  }

  if names.is_empty() { message } else { "{message} ({names.join(", ")})" }
}

// A path is made of keys and positions, so it can't show a name that the case gives as a value.
// Input that isn't JSON has none.
fn names_in_values(path: Str, input: [u8]) -> List<Text> {
  case = json.parse_with(input, lenient) catch _ { return [] }
  if path.strip_prefix("recovery.") is some(field) and recovery_months.has(field) {
    return texts_in(case.at("recovery"), [field])
  }

  (list, index) = list_entry(path) else return []
  texts_in(case.at(list).item(index), naming_fields)
}

// Returns the list and the position that a path such as changes[3].value begins with.
fn list_entry(path: Str) -> (Str, Int)? {
  (list, rest) = path.cut('[')
  (position, _) = (try rest).cut(']')
  (list, try position.to_int())
}

// Writes each of the fields that holds a text, as in `fact: "earnings"`.
fn texts_in(object: json.Node, fields: [Text]) -> List<Text> {
  fields.filter_map(field => object.at(field).as_text().map(name => "{field}: {json.quote(name)}"))
}

// Returns the key of the value that was rejected, as it's written between its quotes. A field
// that's missing has no value of its own, so any key before the error's offset is another's.
fn rejected_key(error: json.Error, input: [u8]) -> Text? {
  if error.cause is :missing { return none }
  key_at_end_of(input[..try error.offset])
}

// Returns the key, if `text` ends as in `"key": `.
fn key_at_end_of(text: [u8]) -> Text? {
  before_colon = try text.trim_end().strip_suffix(":")
  before_closing_quote = try before_colon.trim_end().strip_suffix("\"")
  opening_quote = try last_unescaped_quote(before_closing_quote)
  before_closing_quote[opening_quote + 1..].utf8_lossy()
}

// A quote inside a key always follows a backslash, and the one that opens the key never does.
fn last_unescaped_quote(text: [u8]) -> Size? {
  for at in reverse 1..text.size {
    if text[at] == '"' and text[at - 1] != '\\' { return at }
  }

  none
}
