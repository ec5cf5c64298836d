// A word is a run of letters and digits, or any other single character but a space.
import scan { Scanner }
import unicode

pub fn next(edit input: Scanner) -> Str? {
  _ = input.eat_chars_while(char => char.is_space())
  start = input.offset()
  if is_word_char(try input.next()) { _ = input.eat_chars_while(is_word_char) }
  input.text_since(start)
}

fn is_word_char(char: Char) -> Bool { char.is_digit() or unicode.is_letter(char) }
