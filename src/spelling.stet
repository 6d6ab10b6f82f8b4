// Searches and sorts ignore the case of ASCII letters, and spaces at either end of a text. They
// compare texts by their keys, which have neither. What's stored and shown is left as it was typed.
import filters { Filter, Operand, Value }

// fields.stet works out the same key in SQL.
pub fn key_of(text: Str) -> Text { text.trim_chars(" ").lower_ascii() }

// Returns the filter with the key of each quoted text in its place, so that it can be tested on an
// entry's keys.
pub fn with_keys(filter: Filter) -> Filter {
  match filter {
    :all_of(parts) => :all_of(parts.map(part => with_keys(part)))
    :any_of(parts) => :any_of(parts.map(part => with_keys(part)))
    :none_of(parts) => :none_of(parts.map(part => with_keys(part)))
    :exists(relation, inner) => :exists(relation, with_keys(inner))

    // These three ignore case already, and their text's spaces count.
    :compare(_, :contains | :starts_with | :like, _) | :is_null(_) => copy filter
    :compare(left, comparison, right) => :compare(operand_key(left), comparison, operand_key(right))
    :one_of(left, values) => :one_of(operand_key(left), values.map(value => value_key(value)))
  }
}

fn operand_key(operand: Operand) -> Operand {
  if operand is :value(value) { :value(value_key(value)) } else { copy operand }
}

fn value_key(value: Value) -> Value {
  if value is :text(text) { :text(key_of(text)) } else { copy value }
}
