// Cuts a JSON list into its offers without reading them, so that a bad one doesn't spoil the rest.
import json

// `text` is the list with its strings and its offers emptied, and each other value written as 0, so
// it's JSON if it's clear where each offer ends. `cuts` has the positions of the outer brackets and
// their commas.
data Outline { text: List<u8>, cuts: List<Size> }

// A list or an object that's open, and what it can still take before its next comma.
data Group { closer: u8, room: Room }

type Room = name_and_value | value | nothing

const whitespace = ascii_set(" \t\r\n")

fn Group.closed_by(closer: u8) -> Group {
  Group { closer, room: if closer == '}' { :name_and_value } else { :value } }
}

fn Group.opened_by(opener: u8) -> Group {
  Group.closed_by(if opener == '{' { '}' } else { ']' })
}

// Follows one byte of an offer, where a quote stands for its whole string. Returns false if it's
// out of place. An offer that has swallowed the next shows that by too many values between two
// commas, or by one with no name. Words and colons can't hide an offer's end, so they don't count.
fn follow(edit open: List<Group>, byte: u8) -> Bool {
  require not open.is_empty()

  edit group = open[open.size - 1]
  match (byte, group.room) {
    (',', _) => group = Group.closed_by(group.closer)
    ('"', :name_and_value) => group.room = :value
    ('"', :value) => group.room = :nothing
    ('[' | '{', :value) => {
      group.room = :nothing
      open.push(Group.opened_by(byte))
    }
    (']' | '}', _) if byte == group.closer => _ = open.pop()
    ('"' | '[' | '{' | ']' | '}', _) => return false
    else => {}
  }

  true
}

// Returns the position of the closing quote, or the text's size if there's none.
fn closing_quote(text: [u8], opening: Size) -> Size {
  var at = opening + 1
  while at < text.size and text[at] != '"' {
    at += if text[at] == '\\' { 2 } else { 1 }
  }

  min(at, text.size)
}

// Blanks what's between the brackets that open at `start`, and returns the position of the closing
// one. It stops early at a quote or a bracket that's out of place, and leaves a syntax error there.
fn empty_offer(edit text: [u8], start: Size) -> Size {
  var open: List<Group> = [Group.opened_by(text[start])], string_end = start
  for at in start + 1..text.size {
    if at > string_end {
      if not follow(edit open, text[at]) {
        text[at] = '?'
        return at
      }

      if open.is_empty() { return at }
      if text[at] == '"' { string_end = closing_quote(text, at) }
    }

    if text[at] != '\n' { text[at] = ' ' }  // A later error still gets its own line's number.
  }

  text.size
}

fn outline(source: [u8]) -> Outline {
  var text = copy source, cuts = List<Size>(), at = 0, is_in_word = false
  while at < text.size {
    was_in_word = replace(edit is_in_word, false)
    match text[at] {
      '"' => {
        end = closing_quote(text, at)
        for edit byte in text[at + 1..end] { byte = ' ' }
        at = end
      }
      '[' if cuts.is_empty() => cuts.push(at)
      '[' | '{' => at = empty_offer(edit text, at)
      ',' | ']' => cuts.push(at)
      '}' | ':' | ' ' | '\t' | '\r' | '\n' => {}
      else => if not cuts.is_empty() {
        text[at] = if was_in_word { ' ' } else { '0' }
        is_in_word = true
      }
    }

    at += 1
  }

  Outline { text, cuts }
}

// Fails if it's unclear where an offer ends, since a guess could swallow others.
fn split_by_outline(source: [u8]) -> List<Text> {
  Outline { text, cuts } = outline(source)
  count = json.decode<List<json.RawJson>>(text).size
  List.filled_by(
    count,
    at => source[cuts[at] + 1..cuts[at + 1]].trim_chars(whitespace).utf8_lossy(),
  )
}

// Returns each item's text, with U+FFFD for any bytes that aren't UTF-8.
pub fn split(source: [u8]) -> List<Text> {
  // Most lists are JSON throughout, and don't need the slower way.
  items = json.decode<List<json.RawJson>>(source) catch _ { return split_by_outline(source) }
  var texts = List<Text>()
  for item in take items { texts.push(item.text()) }
  texts
}
