// Cuts a JSON list into its offers without reading them, so that a bad one doesn't spoil the rest.
import json

// `text` is the list with its strings blanked and each other value written as 0, so it's JSON if
// the list's punctuation is sound. `cuts` has the positions of the outer brackets and their commas.
data Outline { text: List<u8>, cuts: List<Size> }

const whitespace = ascii_set(" \t\r\n")

fn outline(source: [u8]) -> Outline {
  var text = copy source, cuts = List<Size>(), depth = 0
  var is_in_string = false, is_escaped = false, is_in_word = false
  for at, byte in source {
    if is_in_string {
      is_in_string = is_escaped or byte != '"'
      is_escaped = not is_escaped and byte == '\\'
      if is_in_string { text[at] = ' ' }
      continue
    }

    was_in_word = replace(edit is_in_word, false)
    match byte {
      '"' => is_in_string = true
      '[' | '{' => {
        depth += 1
        if depth == 1 { cuts.push(at) }
      }
      ',' => if depth == 1 { cuts.push(at) }
      ']' | '}' => {
        if depth == 1 { cuts.push(at) }
        depth -= 1
      }
      ':' | ' ' | '\t' | '\r' | '\n' => {}
      else => if depth > 0 {
        text[at] = if was_in_word { ' ' } else { '0' }
        is_in_word = true
      }
    }
  }

  Outline { text, cuts }
}

// Fails if a quote, a bracket or a comma is out of place, since a guess at where that offer ends
// could swallow others.
fn split_by_outline(source: [u8]) -> List<Text> {
  Outline { text, cuts } = outline(source)
  count = json.decode<List<json.RawJson>>(text).size
  List.filled_by(
    count,
    at => source[cuts[at] + 1..cuts[at + 1]].trim_chars(whitespace).utf8_lossy(),
  )
}

// Returns each item's text, with U+FFFD for any bytes that aren't UTF-8.
pub fn split(source: [u8]) -> List<Text> {
  // Most lists are JSON throughout, and don't need the slower way.
  items = json.decode<List<json.RawJson>>(source) catch _ { return split_by_outline(source) }
  var texts = List<Text>()
  for item in take items { texts.push(item.text()) }
  texts
}
