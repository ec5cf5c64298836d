import random { Rng }
import ./model { pick, plain_pattern }

fn of_texts(before: Str, after: Str, template: Text) -> Pattern {
  between(:text(before), :text(after), vocabulary_of(none, template))
}

test "a page loses the words that it has fewer of, and gains those that it has more of" {
  expect of_texts("5 km2 of km2", "5 sq km of km2", "km2 sq km of")
    == Pattern { lost: ["km2"], gained: ["km", "sq"] }
  expect of_texts("Café, é", "café; é", "Café café , ; é")
    == Pattern { lost: [",", "Café"], gained: [";", "café"] }
}

test "order and spacing make no pattern" {
  expect of_texts("a b\nc", each("c b a", "b\u{a0}a\n\nc "), "a b c") == Pattern {}
}

test "words that neither template has count as one, which comes first" {
  expect of_texts("! 100 200 b", "300 B", "! b B")
    == Pattern { lost: ["(other)", "!", "b"], gained: ["(other)", "B"] }
  expect of_texts("(other)", "", "(other)").lost == ["(", ")", "other"]
}

test "a template's words include its markup, in either text" {
  expect vocabulary_of(`{{{1|a}}}`, "<nowiki>b</nowiki>")
    == Set<Text>.of([`{`, "1", "|", "a", "}", "<", "nowiki", ">", "b", "/"])
}

test "a page that doesn't expand both ways has an empty pattern" {
  (broken, text) = (each(Content.too_large, :loops(["A > A"])), Content.text("A"))
  vocabulary = vocabulary_of("A", none)
  expect between(broken, text, vocabulary) == Pattern {}
  expect between(text, broken, vocabulary) == Pattern {}
}

test "a pattern's id depends on where its words begin, and on which list they're in" {
  different = [
    Pattern {},
    Pattern { lost: ["ab"] },
    Pattern { gained: ["ab"] },
    Pattern { lost: ["a", "b"] },
    Pattern { lost: ["a"], gained: ["b"] },
  ]

  expect Set.of(different.map(pattern => pattern.id())).size == different.size
}

fn random_text(edit rng: Rng) -> Text {
  pieces: List<Text> = ["a", "A", "é", "1", "!", "—", "\u{a0}", "\t", " ", " ", "\n", "\n"]
  List.filled_by(rng.below(12), _ => pick(edit rng, pieces)).join("")
}

test "patterns agree with the plain model" {
  var rng = random.new(1)
  for _ in 0..5_000 {
    (top, bottom) = (random_text(edit rng), random_text(edit rng))
    before = top + random_text(edit rng) + bottom
    after = top + random_text(edit rng) + bottom
    (old_template, new_template) = (top + random_text(edit rng), top + random_text(edit rng))
    found = between(:text(before), :text(after), vocabulary_of(old_template, new_template))
    expected = plain_pattern(before, after, "{old_template} {new_template}")
    expect (before, after, found) == (before, after, expected)
  }
}
