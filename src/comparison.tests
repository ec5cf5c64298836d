import random
import ./model { small_texts }
import ./source { SourceText }

// A page, before and after N goes from one text to another.
fn compare_under(before: Text, after: Text, page: Str) -> ComparedPage {
  texts = TemplateTexts { template: "N", before, after, calls_after: [] }
  source = Source(SourceText.of(page) else panic("it's short"))
  Comparison(texts).compare(Wiki(), source)
}

test "whatever an edit does to a page's end, a new line below that doesn't alter its preview" {
  page = each("", "Intro\n", "a", "a\n", "\n") + `{{N}}`
  for before in small_texts(3) {
    for after in small_texts(4) {
      reviewed = compare_under(before, after, page).found
      expect (reviewed is none) == (before == after)
      for below in ["\n", "\nMore.", "\nMore.\n", "\nMore.\n\na"] {
        found = compare_under(before, after, page + below).found
        expect (before, after, below, found?.digest, found?.pattern)
          == (before, after, below, reviewed?.digest, reviewed?.pattern)
      }
    }
  }
}

// Past 500 changed lines, a diff is found in another way.
test "nor does a new line below alter the preview of a long edit" {
  var rng = random.new(1)
  for size in [10, 100, 1_000, 5_000] {
    texts = List.filled_by(2, _ => List.filled_by(size, _ => "{rng.below(size / 2)}").join("\n"))
    reviewed = compare_under(texts[0], texts[1], `{{N}}`).found
    expect compare_under(texts[0], texts[1], `{{N}}` + "\nMore.").found == reviewed
  }
}
