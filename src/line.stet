// Text that members write, and that ends up in the subject or the body of an email.

pub type Line = Text
  where 1 <= it.char_count() <= 200, is_printable(it), "must be one line of text that isn't blank"

fn is_printable(text: Str) -> Bool {
  not text.is_blank()
    and text.char_list().all(char => not char.is_unsafe_to_print() and char != '\n')
}

expect Line.of("Mont Mégantic") is not none
expect ["", " ", "a\nb", "a\rb", "a\0b", "a".repeat(201)].all(text => Line.of(text) is none)
