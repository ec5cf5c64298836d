// A word is a run of letters and digits, or any other single character but a space.
import scan { Scanner }
import unicode

const ascii_spaces = ascii_set(" \n")
const ascii_word_chars = ascii_set_where(byte => byte.is_digit() or byte.is_letter())

// Most text is ASCII, which is several times faster to skip by the byte.
pub fn next(edit input: Scanner) -> Str? {
  input.skip_while(ascii_spaces)
  if not is_at(input, ascii_word_chars) { _ = input.eat_chars_while(char => char.is_space()) }
  start = input.offset()
  if is_at(input, ascii_word_chars) or is_word_char(try input.next()) {
    input.skip_while(ascii_word_chars)
    if input.peek_byte() is some(byte) and byte >= 128 { _ = input.eat_chars_while(is_word_char) }
  }

  input.text_since(start)
}

fn is_at(input: Scanner, set: AsciiSet) -> Bool {
  input.peek_byte() is some(byte) and set.has(byte)
}

fn is_word_char(char: Char) -> Bool { char.is_digit() or unicode.is_letter(char) }
