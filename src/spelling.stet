// Gives each flight number and airport code one spelling, however a supplier writes it.
import unicode

// Whether it's a space of any kind, or a character that's invisible.
pub fn is_unseen(char: Char) -> Bool { char.is_space() or unicode.is_default_ignorable(char) }

// Whether it's only there for the layout of a flight number, as any kind of space or hyphen is.
fn is_separator(char: Char) -> Bool {
  is_unseen(char) or unicode.category(char) == :dash_punctuation
}

// Bytes that aren't UTF-8 have become U+FFFD, and the flight that they named is anyone's guess.
pub fn is_flight_number(text: Str) -> Bool {
  not unicode.trim_where(text, is_separator).is_empty() and not text.contains("\u{fffd}")
}

// Counts the characters in the letters at the start, along with their accents and vowel signs.
fn leading_letters(chars: [Char]) -> Size {
  end = chars.find_where(char => {
    not unicode.is_letter(char) and unicode.category(char) is not (:nonspacing_mark | :spacing_mark)
  })

  end else chars.size
}

// An airline's code is letters, as in "BA" and "BAW", or has a digit, as in "U2" and "9W". A number
// may come with no code, as "1007" and "12A" do. Returns none if it's unclear where it begins.
fn airline_code_size(compact: [Char]) -> Size? {
  if compact.size < 2 { return none }
  letters = leading_letters(compact)
  if compact[..letters].count(char => unicode.is_letter(char)) >= 2 { return letters }
  if 0 < letters < compact.size { return letters + 1 }
  if unicode.is_letter(compact[1]) { return 1 + leading_letters(compact[1..]) }
  if compact[..compact.size - 1].all(char => char.is_digit()) { 0 } else { none }
}

// Folding first gives one capital to a letter that has two, as θ has in Θ and ϴ. It can part a
// letter from its accent, so they're joined again.
fn capitals(text: Str) -> Text { unicode.nfc(unicode.upper(unicode.fold_full(text))) }

// Gives "ba 0117" and "BA-117" the one spelling "BA117", so that their offers can be merged.
pub fn normal_flight_number(written: Str) -> Text {
  compact = capitals(unicode.split_where(written, is_separator).join(""))
  chars = compact.char_list()
  code_size = airline_code_size(chars) else return compact
  var start = code_size
  while start + 1 < chars.size and chars[start] == '0' and chars[start + 1].is_digit() {
    start += 1
  }

  var normal = ""
  for at, char in chars {
    if at < code_size or at >= start { normal.push_char(char) }
  }

  normal
}

pub fn normal_code(written: Str) -> Text { unicode.trim_where(written, is_unseen).upper_ascii() }
