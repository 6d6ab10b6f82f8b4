// Finds the values in a search that their field can never have, as in `band = "70 cm"`.
import decimal { Unbounded }
import error { Sentence }
import filters { Comparison, Filter, Operand, Value }
import ./band_plan { Band, min_hz }
import ./fields { Field }
import ./repeater { Mode, Status }
import ./spelling { key_of }

// Fails with a 400 that names the field of the first one.
pub fn refuse_values(filter: Filter) {
  match filter {
    :all_of(parts) | :any_of(parts) | :none_of(parts) => for part in parts { refuse_values(part) }
    :exists(_, inner) => refuse_values(inner)
    :compare(left, comparison, right) => {
      if right is :value(value) { refuse_value(left, comparison, value) }
      if left is :value(value) { refuse_value(right, comparison, value) }
    }
    :one_of(left, values) => for value in values { refuse_value(left, :equal, value) }
    :is_null(_) => {}
  }
}

fn refuse_value(operand: Operand, comparison: Comparison, value: Value) {
  :field(name) = operand else return
  field = Field.from_name(name.text) else return
  if objection(field, comparison, value) is some(reason) {
    fail error.with_field(error.bad_request(reason, code: "impossible_value"), field.name)
  }
}

fn objection(field: Field, comparison: Comparison, value: Value) -> Sentence? {
  if field is :output_hz | :input_hz and is_number_below_min_hz(value) {
    return "is compared with a number below {min_hz}, and frequencies are in hertz"
  }

  :text(text) = value else return none
  choices = try choices_of(field)
  if comparison != :equal or choices.any(choice => key_of(choice) == key_of(text)) { return none }

  var reason: Sentence = "must be one of {choices[0]}"
  for choice in choices[1..] { reason = "{reason}, {choice}" }
  reason
}

// A search's numbers are never floats.
fn is_number_below_min_hz(value: Value) -> Bool {
  match value {
    :int(hz) => hz < min_hz
    :decimal(hz) => hz.compare(Unbounded.of_int(min_hz)) < 0
    else => false
  }
}

fn choices_of(field: Field) -> List<Literal>? {
  match field {
    :band => Band.all.map(band => band.title)
    :mode => Mode.all.map(mode => mode.name)
    :status => Status.all.map(status => status.name)
    else => none
  }
}
