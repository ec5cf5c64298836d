// The names of pages, templates and parameters.
import unicode

// Names are compared exactly, so "Paris" and "paris" are two pages.
pub type Name = Text where is_name(it), "isn't a valid name"

const markup_characters = ascii_set("\{}[]<>|#=")

// "." and ".." are left out because no URL can name them.
pub fn is_name(text: Str) -> Bool {
  1 <= text.size <= 255
    and text != "."
    and text != ".."
    and unicode.trim(text) == text
    and text.find_in(markup_characters) is none
    and not text.chars.any(char => char.is_unsafe_to_print() or char is '\n' | '\t')
}

expect is_name(each("Paris", "AC/DC", "São Paulo (state)", "a".repeat(255)))
expect not is_name(each("", " a", "a ", "..", "a|b", "#if", "a\nb", "a\tb", "a".repeat(256)))
