import ./model { small_texts }

fn of_contents(before: Content, after: Content, page: Str = "\n") -> Difference? {
  between(page, Expansion { content: before }, Expansion { content: after }, Pattern {})
}

fn of_texts(before: Str, after: Str) -> Difference? { of_contents(:text(before), :text(after)) }

test "differences in text are told apart by their words" {
  expect of_texts("Paris", "Paris") is none
  expect of_texts("Paris, France", "Paris,\nFrance ")?.kind == :spacing
  expect of_texts("", " ")?.kind == :spacing
  expect of_texts("Paris", "Paris, France")?.kind == :added
  expect of_texts("Paris, France", "France")?.kind == :removed
  expect of_texts("10 km", each("100 km", "km 10", "10km", "10 Km"))?.kind == :replaced
  expect of_texts("caf", "café")?.kind == :replaced
  expect of_texts("Paris", " \n")?.kind == :blanked
  marked = Expansion { content: :text(each("Paris [[Template:Map]]", `{{{name}}}`)), marks: 1 }
  expect between("\n", Expansion { content: :text("Paris") }, marked, Pattern {})?.kind
    == :unresolved
}

test "a new loop is found even on a page that was already broken" {
  one = Content.loops(["A > A"])
  two = Content.loops(["A > A", "B > B"])
  expect of_contents(each(Content.text("a"), :too_large, one), two)?.kind == :new_loop
  expect of_contents(two, each(one, :text("a")))?.kind == :repaired
  expect of_contents(one, :too_large)?.kind == :too_large
  expect of_contents(one, one) is none
}

test "a page that quotes a loop's message doesn't hide a real loop" {
  expect of_contents(:text("Template loop: A > A\n"), :loops(["A > A"]))?.kind == :new_loop
}

test "hunks hold just the lines that change" {
  expect hunks(:text("a\nb\nc\nd"), :text("a\nB\nc\nd!"))
    == [Hunk { line: 2, removed: "b\n", added: "B\n" }, Hunk { line: 4, removed: "d", added: "d!" }]
}

test "a difference depends on the whole of each changed line, and on no other" {
  reviewed = of_texts("Intro\nIt is 5 km", "Intro\nIt is 5 mi")
  expect of_texts("Preface\nIt is 5 km", "Preface\nIt is 5 mi") == reviewed
  expect of_texts("Intro\nIt is 6 km", "Intro\nIt is 6 mi") != reviewed
}

test "a difference depends on which of several equal lines changes, and not on its number" {
  reviewed = of_texts("Ann\nyes\nBo\nyes\n", "Ann\nyes\nBo\nno\n")
  expect of_texts("Intro\nAnn\nyes\nBob\nyes\n", "Intro\nAnn\nyes\nBob\nno\n") == reviewed
  expect of_texts("Ann\nyes\nBo\nyes\n", "Ann\nno\nBo\nyes\n") != reviewed
}

test "an added line's difference depends on the line above it, and not on its number" {
  reviewed = of_texts("Ann\nBo\n", "Ann\nwon\nBo\n")
  expect of_texts("Intro\nAnn\nBob\n", "Intro\nAnn\nwon\nBob\n") == reviewed
  expect of_texts("Bo\nAnn\n", "Bo\nwon\nAnn\n") != reviewed
}

// Acceptances stand for as long as the difference does, so otherwise a text that no reviewer saw
// could be published.
test "a page's text and its difference leave only one text that the edit can give it" {
  for before in small_texts(4) {
    var outcomes = Map<[u8; 32], Text>()
    for after in small_texts(6) {
      for page in ["a\n", "a"] {
        found = of_contents(:text(before), :text(after), page) else continue
        expect (before, outcomes.get_or_insert(found.digest, after)) == (before, after)
      }
    }
  }
}

test "texts that differ always have a hunk to show" (before: Text, after: Text) {
  expect hunks(:text(before), :text(after)).is_empty() == (before == after)
}

test "a page with too many lines to compare is shown whole" {
  long = "a\n".repeat(20_001)
  expect hunks(:text(long + "b"), :text(long + "c"))
    == [Hunk { line: 1, removed: long + "b", added: long + "c" }]
}
