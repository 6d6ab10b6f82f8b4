// Searches and sorts ignore the case of Latin-1 letters, how their accents were typed, whether a
// space is a no-break one, and spaces at either end of a text. They compare texts by their keys,
// which have none of that. What's stored and shown is left as it was typed.
import filters { Comparison, Filter, Operand, Value }
import sql
import unicode

// ## A text's key

pub fn key_of(text: Str) -> Text { respelled(text).trim_chars(" ").lower_ascii() }

// Returns the text with ordinary spaces, and with each Latin-1 letter that isn't ASCII as one small
// character.
pub fn respelled(text: Str) -> Text {
  if text.is_ascii() { return text }

  var chars = List<Char>()
  for char in text.chars {
    if chars.last() is some(letter) and with_accent(letter, char) is some(accented) {
      chars[chars.size - 1] = accented
    } else if char == '\u{a0}' {
      chars.push(' ')
    } else {
      chars.push(if char is 'À'..='Þ' { unicode.lower_char(char) } else { char })
    }
  }

  var spelled = ""
  for char in chars { spelled.push_char(char) }
  spelled
}

// Returns none unless the two make a letter of Latin-1.
fn with_accent(letter: Char, accent: Char) -> Char? {
  accented = try unicode.compose_chars(letter.lower_ascii(), accent)
  if accented <= 'ÿ' { accented } else { none }
}

// ## The same key in SQL
// spelling.tests compares both with a plain model.

// This is `key_of` for a column named `typed`. Respelling is slow, so it's skipped for a text that
// has nothing to respell. Under "C", `lower` only changes ASCII letters.
pub const key_of_typed: Sql = """
  btrim(case when typed collate "C" !~ '[\u{a0}À-Þ\u{300}-\u{327}]'
    then lower(typed collate "C") else {typed_with_all_accents} end)
  """

// These make up `respelled(typed)`. Each after the first joins one kind of accent to its letters.
// They're spelled out, since `normalize` and the other collations don't stop at Latin-1.
const typed_in_small_letters: Sql = """
  translate(lower(typed collate "C"),
    '\u{a0}ÀÁÂÃÄÅÆÇÈÉÊËÌÍÎÏÐÑÒÓÔÕÖØÙÚÛÜÝÞ', ' àáâãäåæçèéêëìíîïðñòóôõöøùúûüýþ')
  """

const typed_with_graves: Sql = """
  replace(replace(replace(replace(replace({typed_in_small_letters},
    'a\u{300}', 'à'), 'e\u{300}', 'è'), 'i\u{300}', 'ì'), 'o\u{300}', 'ò'), 'u\u{300}', 'ù')
  """

const typed_with_acutes: Sql = """
  replace(replace(replace(replace(replace(replace({typed_with_graves},
    'a\u{301}', 'á'), 'e\u{301}', 'é'), 'i\u{301}', 'í'), 'o\u{301}', 'ó'), 'u\u{301}', 'ú'),
    'y\u{301}', 'ý')
  """

const typed_with_circumflexes: Sql = """
  replace(replace(replace(replace(replace({typed_with_acutes},
    'a\u{302}', 'â'), 'e\u{302}', 'ê'), 'i\u{302}', 'î'), 'o\u{302}', 'ô'), 'u\u{302}', 'û')
  """

const typed_with_tildes: Sql = """
  replace(replace(replace({typed_with_circumflexes},
    'a\u{303}', 'ã'), 'n\u{303}', 'ñ'), 'o\u{303}', 'õ')
  """

const typed_with_umlauts: Sql = """
  replace(replace(replace(replace(replace(replace({typed_with_tildes},
    'a\u{308}', 'ä'), 'e\u{308}', 'ë'), 'i\u{308}', 'ï'), 'o\u{308}', 'ö'), 'u\u{308}', 'ü'),
    'y\u{308}', 'ÿ')
  """

const typed_with_rings: Sql = "replace({typed_with_umlauts}, 'a\u{30a}', 'å')"
const typed_with_all_accents: Sql = "replace({typed_with_rings}, 'c\u{327}', 'ç')"

// ## The keys of a search's quoted texts

// Returns the filter with the key of each quoted text in its place, so that it can be tested on an
// entry's keys.
pub fn with_keys(filter: Filter) -> Filter {
  match filter {
    :all_of(parts) => :all_of(parts.map(part => with_keys(part)))
    :any_of(parts) => :any_of(parts.map(part => with_keys(part)))
    :none_of(parts) => :none_of(parts.map(part => with_keys(part)))
    :exists(relation, inner) => :exists(relation, with_keys(inner))
    :is_null(_) => copy filter
    :compare(left, comparison, right) =>
      :compare(operand_key(left, comparison), comparison, operand_key(right, comparison))
    :one_of(left, values) =>
      :one_of(operand_key(left, :equal), values.map(value => value_key(value, :equal)))
  }
}

fn operand_key(operand: Operand, comparison: Comparison) -> Operand {
  if operand is :value(value) { :value(value_key(value, comparison)) } else { copy operand }
}

fn value_key(value: Value, comparison: Comparison) -> Value {
  :text(text) = value else return copy value

  // These three ignore the case of ASCII letters already, and their text's spaces count.
  :text(if comparison is :contains | :starts_with | :like { respelled(text) } else { key_of(text) })
}
