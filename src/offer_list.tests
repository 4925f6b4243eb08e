import server/scenarios { run_command }
import ./main { sample_offers, with_tool }

fn split_both_ways(source: Str) -> List<Text> {
  expect split_by_outline(source) == split(source)
  split(source)
}

expect split_both_ways(each("[]", " [ \n] ")).is_empty()
expect split_both_ways("\u{feff}[1]") == ["1"]

expect split_both_ways(`[ "a,]\"" , "\\", [1, {"b": [2, 3]}],null]`)
  == [`"a,]\""`, `"\\"`, `[1, {"b": [2, 3]}]`, "null"]

test "any list of JSON values is cut into those values" (samples: List<json.Sample>) {
  items = samples.map(sample => json.encode(sample.tree()))
  expect split_both_ways("[{items.join(each(",", " ,\r\n\t"))}]") == items
}

test "a value that isn't JSON stays in its own item" {
  value = each("NaN", "-Infinity", "02", "None", "\"a\tb\"", "\"a\nb\"", `"a\x"`, `"\u12"`)
  item = "\{\"price\": {value}}"
  expect split("[1, {item}, {value}, 4]") == ["1", item, value, "4"]
}

test "bytes that aren't UTF-8 are replaced, and don't take the closing quote with them" {
  byte: u8 = each(0x80, 0xc3, 0xe9, 0xf0, 0xff)
  expect split(concat([`["Caf`, [byte], `", 2]`])) == ["\"Caf\u{fffd}\"", "2"]
}

test "a list whose punctuation is broken is refused" {
  source =
    each("", "7", "\{}", "[", "[1,", "[1,]", "[,1]", "[1 2]", "[1}", "[1] 2", "[1][2]", `["a]`)
  expect split(source) fails json.Error { .. }
}

test "two stray quotes don't swallow the offer between them" {
  expect split(`[{"id": "1"a"}, {"id": "2"}, {"id": "3"c"}]`) fails json.Error { .. }
}

test "two stray brackets don't swallow the offer between them" {
  first = each(`{"id": 1`, `{"id": [1}`, `{"id": {"a": 1}`, `{{"id": 1}`)
  last = each(`{"id": 3}}`, `{"id": 3]}`, `{"id": 3}]}`)
  expect split("[{first}, \{\"id\": 2}, {last}]") fails json.Error { .. }
}

test "no damaged byte on each side of a good offer silently swallows it" {
  offer = `{"id": "A", "flights": [{"at": "Wed, 1"}], "price": 5}`
  (first, second) = (each(`"\,[]{} `.bytes), each(`"\,[]{} `.bytes))
  for left in 0..offer.size {
    for right in 0..offer.size {
      var before = copy offer.bytes, after = copy offer.bytes
      before[left] = first
      after[right] = second
      items = split(concat(["[", before, ", {offer}, ", after, "]"])) catch _ { continue }
      expect items.size == 3 and items[1] == offer
    }
  }
}

test "a stray comma in an offer stays in it" {
  item = each(`{"price": 1,310.50}`, `{"id": "1",}`, `{,"flights": [{},,{}]}`)
  expect split("[1, {item}, 3]") == ["1", item, "3"]
}

test "an error gives the line of the quote that's out of place" {
  _ = split("[\{\"a\":\n1},\n\{\"a\": \"1\" \"b\": 2}]") catch e {
    expect "{e.reason}".ends_with("at line 3, column 11")
    return
  }

  panic("it has a comma missing")
}

test "one damaged byte never silently changes or loses another offer" {
  new_byte: u8 = each('"', '\\', ',', '[', ']', '{', '}', ' ', '\n', 'x', 0xe9)
  intact = split(sample_offers)
  for at in 0..sample_offers.size {
    var source = copy sample_offers.bytes
    source[at] = new_byte
    items = split(source) catch _ { continue }
    expect items.size == 14
    expect List.filled_by(14, index => items[index] != intact[index]).count(differs => differs) <= 1
  }
}

// A backslash can hide a quote.
const punctuation = ascii_set(`"\,[]{}`)

test "bytes that aren't punctuation, anywhere in an offer, cost only that offer" (
  noise: List<u8>,
  replaces: Bool,
) {
  junk = noise.filter(byte => not punctuation.has(byte))
  intact = split(sample_offers)
  (before, offer, after) = (intact[0], intact[1], intact[2])
  for at in 1..offer.size {
    var end = at
    while replaces and not punctuation.has(offer[end]) { end += 1 }
    damaged = concat([offer.bytes[..at], junk, offer.bytes[end..]])
    expect split(concat(["[{before}, ", damaged, ", {after}]"]))
      == [before, damaged.utf8_lossy(), after]
  }
}

const good = `{"id": "A", "price": 5, "flights": [{"at": "Wed, 10:00"}, {"to": {}}], "return": []}`

table Quote | mark: Str {
  double    | `"`
  single    | "'"
  curly     | "”"
  bare      | ""
}

table Joint | mark: Str {
  colon     | ": "
  equals    | "="
  arrow     | " => "
  space     | " "
}

table Stray       | bytes: [u8] {
  nothing         | ""
  no_break_space  | "\u{a0}"
  byte_order_mark | "\u{feff}"
  indentation     | "\u{a0} \u{2003}\n\u{200b}"
  latin_1_space   | [0xa0]
}

table Message | words: Str {
  plain       | "Service Unavailable"
  status      | "503 Service\nUnavailable"
  russian     | "Сервис недоступен"
  clock       | "Error: retry at 10:00"
  quoted      | `Supplier "Acme" is down`
  errno       | "[Errno 111] Connection refused"
  page        | `<h1 class="error">Bad Gateway</h1>`
  member      | `"error": "timeout"`
  body        | `Error: {"code": 503, "retry": [1, 2]}`
}

// What a supplier may send in an offer's place. Each has a clear end.
type Sent = offer(before: Stray, Quote, Joint, after: Stray) | message(Message)

fn Sent.bytes(self) -> List<u8> {
  match self {
    :offer(before, quote, joint, after) => {
      offer = good.replace(": ", joint.mark).replace(`"`, quote.mark)
      concat([before.bytes, offer, after.bytes])
    }
    :message(message) => copy message.words.bytes
  }
}

fn list_of(items: [List<u8>]) -> List<u8> { concat(["[", items.join(",\n ".bytes), "]"]) }

test "whatever suppliers send with a clear end is cut into just what each one sent" (
  sent: List<Sent>,
) {
  items = sent.map(item => item.bytes())
  expect split(list_of(items)) == items.map(item => item.utf8_lossy())
}

test "no offer is taken for part of a neighbor when the comma between them is missing" (
  neighbor: Sent,
  stray: Stray,
) {
  for (first, second) in [
    (neighbor.bytes(), copy good.bytes),
    (copy good.bytes, neighbor.bytes()),
  ] {
    expect split(list_of([concat([first, stray.bytes, second])])) fails json.Error { .. }
  }
}

// An unpaired [ is left out, since with a later ] it makes the offer an item of a true list.
table Scrap | mark: Str {
  word      | "x"
  number    | "1"
  space     | " "
  unseen    | "\u{feff}"
  colon     | ":"
  comma     | ","
  quote     | `"`
  string    | `"a"`
  backslash | `\`
  open      | "\{"
  close     | "}"
  list      | "[]"
  list_end  | "]"
}

test "no scraps on each side of a good offer silently swallow it" {
  (start, end) = (each("", "\{", "\{a: 1"), each("", "}"))
  middle = "{each("", "\u{feff}")}{good}"
  scraps = Scrap.all.flat_map(first => Scrap.all.map(second => "{first.mark}{second.mark}"))
  for left in scraps {
    for right in scraps {
      items = split("[{start}{left}, {middle}, {right}{end}]") catch _ { continue }
      expect items.has(middle)
    }
  }
}

// The rest is a slow model of which lists can be cut. It shares no code with offer_list.stet.

// Whether an offer's quotes, brackets and commas make one value. Its strings are written as s.
fn is_one_value(marks: Str) -> Bool {
  end = marks.find_in(ascii_set("]}")) else return marks == "v"
  start = marks.bytes[..end].find_last_where(byte => byte is '[' | '{') else return false
  allowed: List<Text> = match (marks[start], marks[end]) {
    ('[', ']') => ["", "s", "v"]
    ('{', '}') => ["", "s", "ss", "sv"]
    else => return false
  }

  marks[start + 1..end].split(',').all(part => allowed.has(part))
    and is_one_value("{marks[..start]}v{marks[end + 1..]}")
}

// Whether it would be a JSON list if each string, word and offer in it were a good one. An offer
// may have a stray byte beside it, or a colon before it. One damaged byte can't make an error
// message or a name without quotes, so the tests above draw those.
fn has_sound_punctuation(input: [u8]) -> Bool {
  var tokens = List<Text>(), at = 0
  while at < input.size {
    start = at
    at += 1
    if input[start] == '"' {
      while input.get(at) is some(byte) and byte != '"' {
        at += if byte == '\\' { 2 } else { 1 }
      }

      tokens.push(if at < input.size { `"s"` } else { "unclosed" })
      at += 1
    } else if "[]\{},: \t\r\n".bytes.has(input[start]) {
      tokens.push(input[start..at].utf8_lossy())
    } else {
      while input.get(at) is some(byte) and not "[]\{},: \t\r\n\"".bytes.has(byte) { at += 1 }
      is_stray = input[start..at].all(byte => byte >= 0x80 or byte is 0x0b | 0x0c)
      tokens.push(if is_stray { "stray" } else { "true" })
    }
  }

  var list = "", offer = "", depth = 0
  for token in tokens {
    if token is "[" | "\{" { depth += 1 }
    if token.is_blank() or (depth == 1 and token == "stray") { continue }
    if depth < 2 {
      list.add(token)
    } else if token is `"s"` | "[" | "]" | "\{" | "}" | "," {
      offer.add(token.replace(`"`, ""))
    }

    if token is "]" | "}" { depth -= 1 }
    if depth == 1 and not offer.is_empty() {
      if not is_one_value(replace(edit offer, "")) { return false }
      list.add("null")
    }
  }

  json.try_decode<List<json.RawJson>>(list.replace(":null", "null")) is not none
}

// Stet's own damage to inputs leaves out tests that call Go.
test "damaged offers are refused or accounted for" (position: u16, new_byte: u8?) with scenarios {
  var input = copy sample_offers.bytes
  index = Int(position) % input.size
  if new_byte is some(byte) { input[index] = byte } else { _ = input.remove(index) }
  with_tool(() => {
    ran = run_command("--airports table", input: input)
    if has_sound_punctuation(input) {
      expect ran.exit_code == 0 and ran.stdout.contains("\n14 offers: ")
    } else {
      expect (ran.exit_code, ran.stdout) == (2, "")
    }
  })
}
