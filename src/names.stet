// The names of pages, templates and parameters.
import unicode

// Names are compared exactly, so "Paris" and "paris" are two pages.
pub type Name = Text where is_name(it), "isn't a valid name"

const markup_characters = ascii_set("\{}[]<>|#=")

// "." and ".." are left out because no URL can name them.
pub fn is_name(text: Str) -> Bool {
  1 <= text.size <= 255
    and text != "."
    and text != ".."
    and unicode.trim(text) == text
    and text.find_in(markup_characters) is none
    and not text.chars.any(char => char.is_unsafe_to_print() or char is '\n' | '\t')
}

expect is_name(each("Paris", "AC/DC", "São Paulo (state)", "a".repeat(255)))
expect not is_name(each("", " a", "a ", "..", "a|b", "#if", "a\nb", "a\tb", "a".repeat(256)))

const path_separators = ascii_set(`/\;`)

// The server refuses a path that has . or .. between these separators, even if they're escaped. It
// also answers 404 for a name that's just the replacement character. This isn't part of `is_name`,
// since stored markup that calls such a name still has to parse.
pub fn fits_in_path(name: Name) -> Bool {
  name != "\u{fffd}" and not name.split_in(path_separators).any(part => part is "." | "..")
}

expect fits_in_path(each("AC/DC", "/dev/null", "a/...", ".NET", "Mr./Ms.", "a\u{fffd}"))
expect not fits_in_path(each("../a", "a/./b", "a/..", `..\a`, "a;.", "\u{fffd}"))
