// Cuts a JSON list into its offers without reading them, so that a bad one doesn't spoil the rest.
import json
import unicode

// `text` is the list with each offer written as 0, so it's JSON if it's clear where each one ends.
// `cuts` has the positions of the outer brackets and their commas.
data Outline { text: List<u8>, cuts: List<Size> }

// A list or an object that's open, and what it can still take before its next comma.
data Group { closer: u8, room: Room }

// In an object, a word may be a name without its quotes, or only noise before the name.
type Room = name_and_value | after_word | value | nothing

// A part of what's between two of the list's own commas. A scalar is a JSON value such as 7 or
// null.
type Piece = object | list | string | scalar | word | colon | out_of_place

const whitespace = ascii_set(" \t\r\n")
const word_ends = ascii_set(" \t\r\n\",:[]\{}")

fn Group.closed_by(closer: u8) -> Group {
  Group { closer, room: if closer == '}' { :name_and_value } else { :value } }
}

fn Group.opened_by(opener: u8) -> Group {
  Group.closed_by(if opener == '{' { '}' } else { ']' })
}

// Follows one byte of an offer, where a quote stands for its whole string. Returns false if it's
// out of place. An offer that has swallowed the next shows that by too many values between two
// commas, or by one with no name. Words and colons can't hide an offer's end, so they're never too
// many.
fn follow(edit open: List<Group>, byte: u8) -> Bool {
  require not open.is_empty()

  edit group = open[open.size - 1]
  match (byte, group.room) {
    (',', _) => group = Group.closed_by(group.closer)
    ('"', :name_and_value | :after_word) => group.room = :value
    ('"', :value) => group.room = :nothing
    ('[' | '{', :value | :after_word) => {
      group.room = :nothing
      open.push(Group.opened_by(byte))
    }
    (']' | '}', _) if byte == group.closer => _ = open.pop()
    ('"' | '[' | '{' | ']' | '}', _) => return false
    ('!'..='~', :name_and_value) => group.room = :after_word
    else => {}
  }

  true
}

// Returns the position of the closing quote, or the text's size if there's none.
fn closing_quote(text: [u8], opening: Size) -> Size {
  var at = opening + 1
  while at < text.size and text[at] != '"' {
    at += if text[at] == '\\' { 2 } else { 1 }
  }

  min(at, text.size)
}

// Blanks what's between the brackets that open at `start`, and returns the position of the closing
// one. It stops early at a quote or a bracket that's out of place, and leaves a syntax error there.
fn empty_offer(edit text: [u8], start: Size) -> Size {
  var open: List<Group> = [Group.opened_by(text[start])], string_end = start
  for at in start + 1..text.size {
    if at > string_end {
      if not follow(edit open, text[at]) {
        text[at] = '?'
        return at
      }

      if open.is_empty() { return at }
      if text[at] == '"' { string_end = closing_quote(text, at) }
    }

    if text[at] != '\n' { text[at] = ' ' }  // A later error still gets its own line's number.
  }

  text.size
}

// Returns none for what nobody would take for a word, such as a no-break space, a byte-order mark
// or a byte that isn't UTF-8.
fn word_piece(word: Str) -> Piece? {
  is_stray = word.chars.all(char => {
    char.is_space() or unicode.is_default_ignorable(char) or char == '\u{fffd}'
  })

  if is_stray { return none }
  if json.try_decode<json.RawJson>(word) is none { :word } else { :scalar }
}

// Whether the pieces are a single offer, good or bad, and not several that lack a comma.
fn is_one_offer(pieces: [Piece]) -> Bool {
  if pieces.has(:out_of_place) { return false }
  if not pieces.has(:word) and not pieces.has(:colon) { return pieces.size <= 1 }

  // An object may be a good offer beside a bad one, unless it's named, as in Error: {"code": 503}.
  is_named = pieces is [.., :colon, :object]
  if pieces.count(piece => piece == :object) > (if is_named { 1 } else { 0 }) { return false }

  // A stray quote that has swallowed an offer leaves many strings with no colon between them.
  pieces
    .split_where(piece => piece == :colon)
    .all(part => part.count(piece => piece is :string | :list) <= 1)
}

// Writes 0 over whatever is there, if anything is.
fn write_zero(edit text: [u8]) {
  start = text.skip(0, whitespace)
  for edit byte in text {
    if byte != '\n' { byte = ' ' }  // A later error still gets its own line's number.
  }

  if start < text.size { text[start] = '0' }
}

fn outline(source: [u8]) -> Outline {
  var text = copy source, cuts = List<Size>(), pieces = List<Piece>(), at = 0
  while at < text.size {
    match text[at] {
      '"' => {
        end = closing_quote(text, at)
        for edit byte in text[at + 1..end] { byte = ' ' }
        at = end
        pieces.push(:string)
      }
      '[' if cuts.is_empty() => cuts.push(at)
      '[' | '{' => {
        at = empty_offer(edit text, at)
        pieces.push(match text.get(at) {
          some('}') => :object
          some(']') => :list
          else => :out_of_place
        })
      }
      ',' | ']' => {
        if cuts.last() is some(cut) and is_one_offer(pieces) { write_zero(edit text[cut + 1..at]) }
        cuts.push(at)
        pieces.clear()
      }
      '}' => pieces.push(:out_of_place)
      ':' => pieces.push(:colon)
      ' ' | '\t' | '\r' | '\n' => {}
      else => if not cuts.is_empty() {
        end = at + (text[at..].find_in(word_ends) else (text.size - at))
        if word_piece(text[at..end].utf8_lossy()) is some(piece) { pieces.push(piece) }
        write_zero(edit text[at..end])
        at = end - 1
      }
    }

    at += 1
  }

  Outline { text, cuts }
}

// Fails if it's unclear where an offer ends, since a guess could swallow others.
fn split_by_outline(source: [u8]) -> List<Text> {
  Outline { text, cuts } = outline(source)
  count = json.decode<List<json.RawJson>>(text).size
  List.filled_by(
    count,
    at => source[cuts[at] + 1..cuts[at + 1]].trim_chars(whitespace).utf8_lossy(),
  )
}

// Returns each item's text, with U+FFFD for any bytes that aren't UTF-8.
pub fn split(source: [u8]) -> List<Text> {
  // Most lists are JSON throughout, and don't need the slower way.
  items = json.decode<List<json.RawJson>>(source) catch _ { return split_by_outline(source) }
  var texts = List<Text>()
  for item in take items { texts.push(item.text()) }
  texts
}
