// Searches and sorts ignore capitals, stray spaces and how an accent was typed.
import json
import unicode
import server/scenarios { Checkpoint, Reply, TestClient, checkpoint, kill, wait }
import ./fields
import ./search
import ./helpers {
  add_member, entries_in, harbor, ids_in, listing, save_search, send_sql, with_server,
}
import ./repeater { Repeater }

with scenarios

fn counties(page: Reply) -> List<Text> { entries_in(page).map(entry => "{entry.county}") }

fn emailed_counties(since: Checkpoint) -> List<Text> {
  since.outgoing_calls("MAIL ann@example.com").flat_map(
    email => email.body.lines().filter_map(line => copy try line.strip_prefix("County: "))
  )
}

// This is what an earlier release left: a search that was in time for each change, and no alert.
fn restart_with_old_search(filter: Str) {
  send_sql("insert into saved_search (member_id, name, filter) values (2, 'Old', {filter})")
  send_sql("update repeater_change set last_search_id = 1")
  kill()
  scenarios.start([])
  wait(30s)
}

// Follows `next` through pages of one entry.
fn one_by_one(member: TestClient, sort: Str) -> List<Repeater> {
  var entries = List<Repeater>(), after = ""
  loop {
    page = member.get("/repeaters?sort={sort}&limit=1&after={after}")
    entries.append(entries_in(page))
    if not page.contains(`"next":"`) { return entries }
    after = page.text_at("next")
  }
}

test "capitals and stray spaces don't hide an entry, which is still shown as it was typed" {
  with_server(() => {
    (ann, bob, since) = (add_member("ann"), add_member("bob"), checkpoint())
    filter = `mode = "DMR" and band = "70CM" and county in ("North ", "Coast")`
    expect save_search(ann, filter).text_at("filter") == filter
    for county in ["north", " COAST", "Northeast"] {
      _ = bob.post("/repeaters", harbor.replace("Coast", county))
      wait(3s)
    }

    expect counties(ann.get("/searches/1/repeaters")) == ["north", " COAST"]
    expect since.outgoing_calls("MAIL ann@example.com").size == 2

    expect bob.patch("/repeaters/1", `{"county":"North"}`).text_at("county") == "North"
    wait(3s)
    expect emailed_counties(since) == ["north", " COAST", "North (was north)"]
  })
}

test "sorts ignore them too, and `contains` keeps the spaces of its own text" {
  with_server(() => {
    ann = add_member("ann")
    for (county, location) in [(" Dale", "Bald Hill"), ("Coast", "Churchill"), ("banks", " Hill")] {
      _ = ann.post("/repeaters", harbor.replace("Coast", county).replace("Harbor Light", location))
    }

    expect counties(ann.get("/repeaters?sort=county")) == ["banks", "Coast", " Dale"]
    expect one_by_one(ann, "county") == entries_in(ann.get("/repeaters?sort=county"))
    expect counties(ann.get(listing(`county != "coast"`))) == [" Dale", "banks"]
    expect entries_in(ann.get(listing(`location contains " hill"`)))
        .map(entry => "{entry.location}")
      == ["Bald Hill"]
  })
}

test "what was stored before follows the rule too, though nobody is told of its past changes" {
  with_server(() => {
    (ann, since) = (add_member("ann"), checkpoint())
    _ = ann.post("/repeaters", harbor.replace("Coast", "north "))
    wait(3s)
    restart_with_old_search(`county = "North"`)
    expect counties(ann.get("/searches/1/repeaters")) == ["north "]
    expect ann.get("/alerts").int_at("items.size") == 0

    _ = ann.patch("/repeaters/1", `{"county":"Coast"}`)
    wait(3s)
    expect since.outgoing_calls("MAIL").size == 1
  })
}

// U+00A0 is a no-break space, and U+0303 is a combining tilde.
const look_alikes: List<Text> = ["West\u{a0}", "Don\u{303}a Ana", "DOÑA ANA", "Doña\u{a0}Ana"]

fn add_counties(member: TestClient, names: [Text]) {
  for county in names {
    expect member.post("/repeaters", harbor.replace("Coast", county)).status() == 201
    wait(1s)
  }
}

test "text that looks the same doesn't hide an entry, and correcting it is a change" {
  with_server(() => {
    (ann, bob, since) = (add_member("ann"), add_member("bob"), checkpoint())
    _ = save_search(ann, `county in ("West", "doña ana")`)
    add_counties(bob, look_alikes + ["Dona Ana"])
    expect counties(ann.get("/searches/1/repeaters")) == look_alikes

    _ = bob.patch("/repeaters/1", `{"county":"West"}`)
    wait(3s)
    expect emailed_counties(since) == look_alikes + ["West (was West\u{a0})"]
  })
}

test "a search's own text may be typed in any of those ways" {
  with_server(() => {
    ann = add_member("ann")
    add_counties(ann, look_alikes + ["Dona Ana"])
    for (filter, ids) in [
      ("county = \"DON\u{303}A ANA\u{a0}\"", [2, 3, 4][..]),
      (`county contains "ÑA A"`, [2, 3, 4]),
      ("county starts_with \"don\u{303}a\u{a0}\"", [2, 3, 4]),
      (`county like "do_a ana"`, [2, 3, 4, 5]),
      ("mode = \"dmr\u{a0}\"", [1, 2, 3, 4, 5]),
    ] {
      id = save_search(ann, filter).int_at("id")
      expect ids_in(ann.get("/searches/{id}/repeaters")) == ids
      expect ids_in(ann.get(listing(filter))) == ids
    }
  })
}

test "a no-break space only counts as a space inside a search's quotes" {
  with_server(() => {
    ann = add_member("ann")
    refused = save_search(ann, "county\u{a0}= \"North\"")
    expect refused.status() == 400 and refused.text_at("code") == "unknown_field"
    expect save_search(ann, "county = \"North\u{a0}\"").status() == 201
  })
}

test "look-alikes that were stored before are listed and sorted, but only alert once they're edited" {
  with_server(() => {
    (ann, since) = (add_member("ann"), checkpoint())
    add_counties(ann, ["DOÑA ANA", "\u{a0}West", "Don\u{303}a Ana", "Coast"])
    restart_with_old_search(`county = "doña ana"`)
    expect ids_in(ann.get("/searches/1/repeaters")) == [1, 3]
    expect ids_in(ann.get("/repeaters?sort=county")) == [4, 1, 3, 2]
    expect one_by_one(ann, "county") == entries_in(ann.get("/repeaters?sort=county"))
    expect since.outgoing_calls("MAIL").is_empty()

    _ = ann.patch("/repeaters/3", `{"tone":"CC1"}`)
    wait(3s)
    expect emailed_counties(since) == ["Don\u{303}a Ana"]
  })
}

// ## A plain model of the rule, which uses none of the server's code

const text_fields: List<Text> = ["band", "tone", "location", "county", "mode", "status", "callsign"]

fn text_in(entry: Repeater, field: Str) -> Text? {
  json.parse(json.encode(entry)).at(field).opt_text().map(text => copy text)
}

// It goes by Unicode's own tables, wherever they stay within Latin-1.
fn plain(text: Str, keeps_spaces: Bool = false) -> List<Char> {
  var chars = List<Char>()
  for char in text.replace("\u{a0}", " ").chars {
    if chars.last() is some(letter)
        and unicode.compose_chars(letter, char) is some(accented)
        and accented <= 'ÿ' {
      chars[chars.size - 1] = accented
    } else {
      chars.push(if char <= 'ÿ' { unicode.lower_char(char) } else { char })
    }
  }

  while not keeps_spaces and chars.first() == ' ' { _ = chars.remove(0) }
  while not keeps_spaces and chars.last() == ' ' { _ = chars.pop() }
  chars
}

fn spelled(chars: [Char]) -> Text { chars.map(char => "{char}").join("") }

fn is_like(text: [Char], pattern: [Char]) -> Bool {
  first = pattern.first() else return text.is_empty()
  if first == '%' {
    return is_like(text, pattern[1..]) or (not text.is_empty() and is_like(text[1..], pattern))
  }

  text.first() is some(char)
    and (first == '_' or first == char)
    and is_like(text[1..], pattern[1..])
}

type Side = field(Text) | quoted(Text)

fn Side.written(self) -> Text {
  match self {
    :field(name) => copy name
    :quoted(text) => "\"{text}\""
  }
}

fn Side.read(self, entry: Repeater, operator: Str) -> List<Char>? {
  match self {
    :field(name) => plain(try text_in(entry, name))
    :quoted(text) => plain(text, keeps_spaces: operator is "contains" | "starts_with" | "like")
  }
}

fn holds(left: Side, operator: Str, right: Side, entry: Repeater) -> Bool {
  if operator == "!=" { return not holds(left, "=", right, entry) }
  a = left.read(entry, operator) else return false
  b = right.read(entry, operator) else return false
  match operator {
    "=" | "in" => a == b
    "<" => a < b
    "<=" => a <= b
    ">" => a > b
    ">=" => a >= b
    "contains" => spelled(a).contains(spelled(b))
    "starts_with" => spelled(a).starts_with(spelled(b))
    else => is_like(a, b)
  }
}

// "[" is between the capitals and the small letters. The last three are about as long as a text can
// be.
const typed: List<Text> = [
  "north",
  " NORTH  ",
  "North east",
  "[",
  "Île",
  "île ",
  "\u{a0}north",
  "I\u{302}LE\u{a0}",
  "ile",
  "north\u{a0}East",
  " FM",
  "70CM",
  "📡".repeat(198) + "B",
  "📡".repeat(198) + "a ",
  "📡".repeat(198) + "b",
]

// Each of `typed` is in each free field of some entry, and one entry has no tone, band or callsign.
fn add_typed_entries(member: TestClient) -> List<Repeater> {
  for at, county in typed {
    body = json.object()
      .put("output_hz", [442_100_000, 146_940_000][at % 2])
      .put("offset_hz", [5_000_000, -600_000][at % 2])
      .put("tone", typed[(at + 1) % typed.size])
      .put("location", typed[typed.size - 1 - at])
      .put("county", county)
      .put("mode", ["fm", "dmr", "p25"][at % 3])
      .put("status", ["on_air", "off_air"][at % 2])
      .put("callsign", ["W7ABC", "k7m", "w7abc", "W7ABC/r", "W7ABC-1"][at % 5])
      .finish()
    expect member.post("/repeaters", body).status() == 201
  }

  expect member.post("/repeaters", harbor.replace("442100000", `70400000,"split":true`)).status()
    == 201
  entries_in(member.get("/repeaters"))
}

fn check_search(member: TestClient, entries: [Repeater], left: Side, operator: Str, right: Side) {
  operand = if operator == "in" { "({right.written()})" } else { right.written() }
  text = "{left.written()} {operator} {operand}"
  expected = entries.filter(entry => holds(left, operator, right, entry))
  expect (text, entries_in(member.get(listing(text)))) == (text, expected)

  parsed = search.parse(text, origin: none)
  expect (text, entries.filter(entry => parsed.matches(fields.record_of(entry), miles: none)))
    == (text, expected)
}

const operators: List<Text> = [
  "=", "!=", "in", "<", "<=", ">", ">=", "contains", "starts_with", "like",
]

test "however text is spelled, a search that's run or tested for an alert does as the model says" {
  set_time_limit(5m)
  field = each(text_fields)
  with_server(() => {
    ann = add_member("ann")
    entries = add_typed_entries(ann)
    own = entries[..2].filter_map(entry => text_in(entry, field))
    words: List<Side> = own
      .flat_map(word => [copy word, word.upper_ascii(), " {word.upper_ascii()}", "{word}  "])
      .map(word => :quoted(word))
    patterns: List<Side> = [
      :quoted(" "),
      :quoted("H "),
      :quoted(" E"),
      :quoted("%H"),
      :quoted("% "),
      :quoted("_M"),
      :quoted("î"),
      :quoted("I\u{302}"),
      :quoted("H\u{a0}"),
      :quoted("_LE"),
    ]

    for operator in operators {
      var others = copy words
      if operator != "in" { others.append(text_fields.map(other => Side.field(other))) }
      if operator is not ("=" | "!=" | "in") { others.extend(patterns) }

      var pairs = others.map(other => (Side.field(field), copy other))
      pairs.append(words.map(word => (copy word, copy words[0])))
      if operator != "in" {
        pairs.append(others.map(other => (copy other, Side.field(field))))
      }

      for (left, right) in pairs { check_search(ann, entries, left, operator, right) }
    }
  })
}

test "however text is spelled, each field sorts as the model says, with nulls last and ties by id" {
  with_server(() => {
    ann = add_member("ann")
    entries = add_typed_entries(ann)
    for field in text_fields {
      keys = entries.map(entry => text_in(entry, field).map(text => plain(text)))
      ranks = keys.map(
        key => keys.count(other => other is some(a) and (key is none or key is some(b) and a < b))
      )
      for (sign, mark) in [(1, ""), (-1, "-")] {
        expect one_by_one(ann, "{mark}{field},id")
          == entries.sorted_by(entry => sign * ranks[entry.id.value - 1])
      }
    }
  })
}

fn chars_between(first: u32, last: u32) -> List<Char> {
  List.filled_by(Int(last - first) + 1, at => Char.of(first + u32(at)) else panic("it's a Char"))
}

test "each letter of Latin-1 and the next block, and each with each accent, is as the model says" {
  set_time_limit(5m)
  letters = chars_between(0x41, 0x5a) + chars_between(0x61, 0x7a)
  accented =
    chars_between(0x300, 0x338).flat_map(accent => letters.flat_map(letter => [letter, accent]))
  all = accented + chars_between(0xa0, 0x17f).filter(char => not char.is_unsafe_to_print())
  with_server(() => {
    ann = add_member("ann")
    for some_chars in all.chunks(200) {
      county = spelled(some_chars)
      expect ann.post("/repeaters", harbor.replace("Coast", county)).status() == 201
      expect key_of(county) == spelled(plain(county))
    }

    entries = entries_in(ann.get("/repeaters"))
    for entry in entries {
      for text in [copy entry.county, spelled(plain(entry.county))] {
        check_search(ann, entries, :field("county"), "=", :quoted(text))
      }
    }
  })
}

// Ÿ is a capital of ÿ that's outside Latin-1, and × is among its capitals.
const pieces: List<Text> = [
  " ",
  "\u{a0}",
  "n",
  "N",
  "ñ",
  "Ñ",
  "\u{303}",
  "y",
  "Y",
  "ÿ",
  "Ÿ",
  "\u{308}",
  "×",
  "÷",
  "%",
  "_",
]

type Piece = Int where 0 <= it < pieces.size
type Words = [[Piece; 4]; 4]

test "whatever is mixed in a text, a search does as the model says" (words: Words) {
  set_time_limit(5m)
  texts = words.map(word => word.map(piece => copy pieces[piece]).join(""))
  with_server(() => {
    ann = add_member("ann")
    for text in texts {
      for county in [text + "x", "x" + unicode.nfd(unicode.upper(text))] {
        expect ann.post("/repeaters", harbor.replace("Coast", county)).status() == 201
      }
    }

    entries = entries_in(ann.get("/repeaters"))
    for operator in operators {
      for text in [copy texts[0], texts[0] + "x", "x" + texts[0]] {
        check_search(ann, entries, :field("county"), operator, :quoted(text))
      }
    }
  })
}
