// Searches and sorts ignore the case of Latin-1 letters, how their accents were typed, whether a
// space is a no-break one, and spaces at either end of a text. They compare texts by their keys,
// which have none of that. What's stored and shown is left as it was typed.
import filters { Comparison, Filter, Operand, Value }
import unicode

// fields.stet works out the same key in SQL.
pub fn key_of(text: Str) -> Text { respelled(text).trim_chars(" ").lower_ascii() }

// Returns the text with ordinary spaces, and with each Latin-1 letter that isn't ASCII as one small
// character.
pub fn respelled(text: Str) -> Text {
  if text.is_ascii() { return text }

  var chars = List<Char>()
  for char in text.chars {
    if chars.last() is some(letter) and with_accent(letter, char) is some(accented) {
      chars[chars.size - 1] = accented
    } else if char == '\u{a0}' {
      chars.push(' ')
    } else {
      chars.push(if char is 'À'..='Þ' { unicode.lower_char(char) } else { char })
    }
  }

  var spelled = ""
  for char in chars { spelled.push_char(char) }
  spelled
}

// Returns none unless the two make a letter of Latin-1.
fn with_accent(letter: Char, accent: Char) -> Char? {
  accented = try unicode.compose_chars(letter.lower_ascii(), accent)
  if accented <= 'ÿ' { accented } else { none }
}

// Returns the filter with the key of each quoted text in its place, so that it can be tested on an
// entry's keys.
pub fn with_keys(filter: Filter) -> Filter {
  match filter {
    :all_of(parts) => :all_of(parts.map(part => with_keys(part)))
    :any_of(parts) => :any_of(parts.map(part => with_keys(part)))
    :none_of(parts) => :none_of(parts.map(part => with_keys(part)))
    :exists(relation, inner) => :exists(relation, with_keys(inner))
    :is_null(_) => copy filter
    :compare(left, comparison, right) =>
      :compare(operand_key(left, comparison), comparison, operand_key(right, comparison))
    :one_of(left, values) =>
      :one_of(operand_key(left, :equal), values.map(value => value_key(value, :equal)))
  }
}

fn operand_key(operand: Operand, comparison: Comparison) -> Operand {
  if operand is :value(value) { :value(value_key(value, comparison)) } else { copy operand }
}

fn value_key(value: Value, comparison: Comparison) -> Value {
  :text(text) = value else return copy value

  // These three ignore the case of ASCII letters already, and their text's spaces count.
  :text(if comparison is :contains | :starts_with | :like { respelled(text) } else { key_of(text) })
}
