// Cuts a JSON list into its offers without reading them, so that a bad one doesn't spoil the rest.
//
// If the list isn't JSON throughout, two sets of states decide where an offer ends:
// - Room works inside an offer's brackets. It finds the one that closes them, or a quote or a
//   bracket that's out of place. The brackets and all that's in them are then one Piece.
// - Piece works outside them. The pieces between two of the list's own commas say whether that's
//   one offer, or several that lack a comma.
// Each that's one offer is written as 0 in an outline of the list, which the JSON reader judges.
import json
import ./spelling { is_unseen }

// A list or an object that's open, and what it can still take before its next comma.
data Group { closer: u8, room: Room }

// In an object, a word may be a name without its quotes, or only noise before the name.
type Room = name_and_value | after_word | value | nothing

type Piece =
  | object
  | list
  | string
  | scalar  // a JSON value such as 7 or null
  | word    // one that isn't JSON, such as Error or NaN
  | stray   // what nobody would take for a word, such as a no-break space
  | colon
  | broken       // brackets that never close, or that hold a quote or a bracket that's out of place
  | lone_closer  // a } that closes nothing

// A piece, and the positions of its first and last bytes. If it never closes, `last` is the
// source's size.
data Span { piece: Piece, first: Size, last: Size }

// `text` is the list with each offer written as 0, and all else in its old place. So it's JSON if
// it's clear where each offer ends, and otherwise the JSON reader's error says where it isn't.
// `cuts` has the positions of the outer brackets and their commas.
data Outline { text: List<u8>, cuts: List<Size> }

const whitespace = ascii_set(" \t\r\n")
const word_ends = ascii_set(" \t\r\n\",:[]\{}")

fn Group.closed_by(closer: u8) -> Group {
  Group { closer, room: if closer == '}' { :name_and_value } else { :value } }
}

fn Group.opened_by(opener: u8) -> Group {
  Group.closed_by(if opener == '{' { '}' } else { ']' })
}

// Follows one byte of an offer, where a quote stands for its whole string. Returns false if it's
// out of place. An offer that has swallowed the next shows that by too many values between two
// commas, or by one with no name. Words and colons can't hide an offer's end, so they're never too
// many.
fn follow(edit open: List<Group>, byte: u8) -> Bool {
  require not open.is_empty()

  edit group = open[open.size - 1]
  match (byte, group.room) {
    (',', _) => group = Group.closed_by(group.closer)
    ('"', :name_and_value | :after_word) => group.room = :value
    ('"', :value) => group.room = :nothing
    ('[' | '{', :value | :after_word) => {
      group.room = :nothing
      open.push(Group.opened_by(byte))
    }
    (']' | '}', _) if byte == group.closer => _ = open.pop()
    ('"' | '[' | '{' | ']' | '}', _) => return false
    ('!'..='~', :name_and_value) => group.room = :after_word
    else => {}
  }

  true
}

// Returns the position of the closing quote, or the text's size if there's none.
fn closing_quote(text: [u8], opening: Size) -> Size {
  var at = opening + 1
  while at < text.size and text[at] != '"' {
    at += if text[at] == '\\' { 2 } else { 1 }
  }

  min(at, text.size)
}

// Reads the list or the object that opens at `first`. A broken one ends at the byte that's out of
// place.
fn read_brackets(source: [u8], first: Size) -> Span {
  var open: List<Group> = [Group.opened_by(source[first])], at = first + 1
  while at < source.size and follow(edit open, source[at]) {
    if open.is_empty() {
      return Span { piece: if source[at] == '}' { :object } else { :list }, first, last: at }
    }

    at = 1 + if source[at] == '"' { closing_quote(source, at) } else { at }
  }

  Span { piece: :broken, first, last: min(at, source.size) }
}

// A byte that isn't UTF-8 has become U+FFFD.
fn word_piece(word: Str) -> Piece {
  if word.chars.all(char => is_unseen(char) or char == '\u{fffd}') { return :stray }
  if json.try_decode<json.RawJson>(word) is none { :word } else { :scalar }
}

fn read_piece(source: [u8], first: Size) -> Span {
  match source[first] {
    '[' | '{' => read_brackets(source, first)
    '"' => Span { piece: :string, first, last: closing_quote(source, first) }
    ':' => Span { piece: :colon, first, last: first }
    '}' => Span { piece: :lone_closer, first, last: first }
    else => {
      end = first + (source[first..].find_in(word_ends) else (source.size - first))
      Span { piece: word_piece(source[first..end].utf8_lossy()), first, last: end - 1 }
    }
  }
}

// Whether the pieces are a single offer, good or bad, and not several that lack a comma. They
// don't include strays.
fn is_one_offer(pieces: [Piece]) -> Bool {
  if pieces.any(piece => piece is :broken | :lone_closer) { return false }
  if not pieces.has(:word) and not pieces.has(:colon) { return pieces.size <= 1 }

  // An object may be a good offer beside a bad one, unless it's named, as in Error: {"code": 503}.
  is_named = pieces is [.., :colon, :object]
  if pieces.count(piece => piece == :object) > (if is_named { 1 } else { 0 }) { return false }

  // A stray quote that has swallowed an offer leaves many strings with no colon between them.
  pieces
    .split_where(piece => piece == :colon)
    .all(part => part.count(piece => piece is :string | :list) <= 1)
}

// Newlines stay, so that a later error still gets its own line's number.
fn blank(edit text: [u8]) {
  for edit byte in text {
    if byte != '\n' { byte = ' ' }
  }
}

// Makes the text one JSON value, unless it's empty. 0 is one that fits in any piece's place.
fn write_zero(edit text: [u8]) {
  start = text.skip(0, whitespace)
  blank(edit text)
  if start < text.size { text[start] = '0' }
}

// Takes out of a piece any fault that costs only its own offer, so that the JSON reader's error is
// about the punctuation.
fn simplify(edit text: [u8], span: Span) {
  Span { piece, first, last } = span
  match piece {
    :object | :list => blank(edit text[first + 1..last])
    :string => text[first + 1..last].fill(' ')  // JSON allows no newline in a string.
    :scalar | :word | :stray => write_zero(edit text[first..last + 1])
    :broken => {
      blank(edit text[first + 1..last])

      // With the rest blank, the byte that's out of place could pass. A ? never does.
      if last < text.size { text[last] = '?' }
    }
    :colon | :lone_closer => {}
  }
}

// Pieces are read only from the source, and only the outline's text is written.
fn outline(source: [u8]) -> Outline {
  var text = copy source, cuts = List<Size>(), pieces = List<Piece>(), at = 0
  while at < source.size {
    match source[at] {
      ' ' | '\t' | '\r' | '\n' => {}
      '[' if cuts.is_empty() => cuts.push(at)
      ',' | ']' => {
        if cuts.last() is some(cut) and is_one_offer(pieces) { write_zero(edit text[cut + 1..at]) }
        cuts.push(at)
        pieces.clear()
      }

      // A word before the list is left for the JSON reader, which allows a byte-order mark there.
      byte if cuts.is_empty() and not word_ends.has(byte) => {}
      else => {
        span = read_piece(source, at)
        simplify(edit text, span)
        if span.piece != :stray { pieces.push(span.piece) }
        at = span.last
      }
    }

    at += 1
  }

  Outline { text, cuts }
}

// Fails if it's unclear where an offer ends, since a guess could swallow others.
fn split_by_outline(source: [u8]) -> List<Text> {
  Outline { text, cuts } = outline(source)
  count = json.decode<List<json.RawJson>>(text).size
  List.filled_by(
    count,
    at => source[cuts[at] + 1..cuts[at + 1]].trim_chars(whitespace).utf8_lossy(),
  )
}

// Returns each item's text, with U+FFFD for any bytes that aren't UTF-8.
pub fn split(source: [u8]) -> List<Text> {
  // Most lists are JSON throughout, and don't need the slower way.
  items = json.decode<List<json.RawJson>>(source) catch _ { return split_by_outline(source) }
  var texts = List<Text>()
  for item in take items { texts.push(item.text()) }
  texts
}
