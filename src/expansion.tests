import random
import ./model { pick }

fn expanded(page: Str, templates: List<(Text, Text)> = []) -> Content {
  expansion_of(page, templates).content
}

fn expansion_of(page: Str, templates: List<(Text, Text)>) -> Expansion {
  var work = 0
  by_name = Map.of_pairs(templates)
  expand(page, name => by_name.get(name), edit work)
}

expect expanded(`a | b }} { é <b>`) == :text(`a | b }} { é <b>`)
expect expanded(`<nowiki>{{A|}}</nowiki>`) == :text(`{{A|}}`)
expect expanded(`{{Gone|x}}`) == :text("[[Template:Gone]]")

test "a parameter is its argument, or else its default, or else stays as it's written" {
  box: List<(Text, Text)> = [("Box", `{{{1}}}/{{{size|small}}}`)]
  expect expanded(`{{Box| a | size = big }}`, box) == :text("a/big")
  expect expanded(`{{Box|a|size=}}`, box) == :text("a/")
  expect expanded(`{{Box|a|1=b}}`, box) == :text("b/small")
  expect expanded(`{{Box}}`, box) == :text(`{{{1}}}/small`)
}

test "a mark counts each time that it reaches the page, and not if it's left behind" {
  templates: List<(Text, Text)> = [
    ("Twice", `{{{1}}}{{{1}}}`),
    ("Drop", ""),
    ("Link", `[[{{{1}}}]]`),
  ]
  (page, marks) = each(
    (`{{Twice| {{Gone}} {{{x}}} }}`, 4),
    (`{{#if:x| {{{y|{{Gone}}}}} |{{Lost}}}}`, 1),
    (`{{Gone|{{Lost}}}}`, 1),
    (`{{Drop|{{Gone}}}}{{Twice|{{Gone}}|1=x}}`, 0),
    (`{{#ifeq:{{Gone}}|[[Template:Gone]]|same|{{Lost}}}}`, 0),
    (`{{Link|Template:Gone}}`, 0),
  )

  expect expansion_of(page, templates).marks == marks
}

test "a template sees only its own arguments" {
  expect expanded(`{{A|x}}`, [("A", `{{B}} {{B|{{{1}}}!}}`), ("B", `{{{1|none}}}`)])
    == :text("none x!")
}

test "a link's label stays with it, in an argument, a condition or a default" {
  templates: List<(Text, Text)> = [("Link", `See {{{1}}}.`), ("Box", `{{{capital}}}, {{{1|none}}}`)]
  (page, text) = each(
    (`{{Link|[[Paris|the capital]]}}`, `See [[Paris|the capital]].`),
    (`{{Box|capital=[[Paris|City of Light]]|17}}`, `[[Paris|City of Light]], 17`),
    (
      `{{Link|[[File:A.png|thumb|alt=A [[Paris|view]]]]|x}}`,
      `See [[File:A.png|thumb|alt=A [[Paris|view]]]].`,
    ),
    (`{{Link|[[Paris|{{Box|capital=a|b}}]]}}`, `See [[Paris|a, b]].`),
    (`{{#if:|[[a|b]]|c}}`, `c`),
    (`{{{x|[[a|b]]}}}`, `[[a|b]]`),
    (`{{Link|[[a|b}} ]]`, `See [[a. ]]`),
    (`{{Link|<nowiki>[[</nowiki>a|b]]}}`, `See [[a.`),
    (`{{#if:[[a|b]]}}`, `b]]`),
  )

  expect expanded(page, templates) == :text(text)
}

// The brackets in the last three can't open or close a link outside them.
const link_pieces: List<Text> = [
  "[[",
  "[[",
  "]]",
  "]]",
  "|",
  "|",
  "|",
  "a",
  " n =",
  "] [ ",
  `<nowiki>[[</nowiki>`,
  `{{Id|[[}}`,
  `{{{x|]]}}}`,
]

// Escapes each bar that's in a link. A link that has been closed loses its opening brackets.
fn with_links_escaped(take pieces: List<Text>) -> List<Text> {
  for end, piece in copy pieces {
    if piece != "]]" { continue }
    start = pieces[..end].find_last_where(other => other == "[[") else continue
    pieces[start] = "##"
    for edit inner in pieces[start..end] {
      if inner == "|" { inner = "<nowiki>|</nowiki>" }
    }
  }

  pieces
}

// Returns what the page reads, or none if it isn't valid. It reads # and > as brackets.
fn reading(page: Str) -> Text? {
  _ = markup.parse(page) catch _ { return none }
  templates: List<(Text, Text)> = [("Id", `{{{1}}}`), ("T", `{{{1|}}}/{{{2|}}}/{{{3|}}}/{{{n|}}}`)]
  :text(text) = expanded(page, templates) else panic("it's small, and has no loop")
  text.replace("#", "[").replace(">", "]")
}

// Like brackets, these two can't be part of an argument's name.
fn without_brackets(page: Str) -> Text { page.replace("[", "#").replace("]", ">") }

test "a bar in a link reads as if it were escaped, unless that would leave a condition no branch" {
  (open, close, bars_needed) =
    each((`{{T|`, "}}", 0), (`{{{x|`, "}}}", 0), (`{{#if:`, "}}", 1), (`{{#ifeq:`, "}}", 2))

  var rng = random.new(1)
  for _ in 0..5_000 {
    pieces = List.filled_by(rng.below(10), _ => pick(edit rng, link_pieces))
    escaped = with_links_escaped(pieces)
    meant = if escaped.count(piece => piece == "|") >= bars_needed { escaped } else { pieces }
    page = "[[{open}{pieces.join("")}{close}]]"
    expect (page, reading(page))
      == (page, reading(without_brackets("[[{open}{meant.join("")}{close}]]")))

    // No text that was valid before links were read has stopped being so.
    expect reading(page) is not none or reading(without_brackets(page)) is none
  }
}

test "conditions" {
  expect expanded(`{{#if: x | yes | no }}{{#if: | yes | no }}{{#if: | yes }}`) == :text("yesno")
  expect expanded(`{{#ifeq: a |a| same | other }}{{#ifeq:a|A|same|other}}`) == :text("sameother")
}

test "a template that's called while it's being expanded is a loop" {
  templates: List<(Text, Text)> = [("A", `{{B}}`), ("B", `{{C}}`), ("C", `{{B}}`), ("D", `{{D}}`)]
  expect expanded(`{{D}}{{A}}{{D}}`, templates) == :loops(["B > C > B", "D > D"])
  expect expanded(each(`{{#if:{{D}}|x|x}}`, `{{Gone|{{D}}}}`), templates) == :loops(["D > D"])
}

test "a call in an argument or an untaken branch isn't a loop" {
  expect expanded(`{{A|{{A|x}}}}`, [("A", `({{{1}}})`)]) == :text("((x))")
  guarded: List<(Text, Text)> = [("A", `{{#if:{{{1|}}}|{{A}}|end}}`)]
  expect expanded(`{{A}}`, guarded) == :text("end")
  expect expanded(`{{A|go}}`, guarded) == :loops(["A > A"])
}

// Templates T0 to T(size - 1), of which each calls the next as `wrap` says.
fn chain(size: Size, wrap: fn(Str) -> Text, last: Text = "") -> List<(Text, Text)> {
  List.filled_by(size, i => ("T{i}", if i == size - 1 { last } else { wrap("\{\{T{i + 1}}}") }))
}

test "calls go 40 deep" {
  expect expanded(`{{T0}}`, chain(40, call => call)) == :text("")
  expect expanded(`{{T0}}`, chain(41, call => call)) == :too_large
}

test "an explosion of calls is stopped, even if it produces no text" {
  expect expanded(`{{T0}}`, chain(40, call => call.repeat(2))) == :too_large
}

// Expands a page that has `rows` thousand copies of this markup, by one call for each thousand.
fn thousands_of(markup: Str, rows: Size) -> Content {
  templates: List<(Text, Text)> = [("Row", markup.repeat(1_000)), ("Empty", ""), ("Id", `{{{1}}}`)]
  expanded(`{{Row}}`.repeat(rows), templates)
}

test "a page expands a million calls, parameters and conditions, of any kind and at any depth" {
  set_time_limit(5m)
  (markup, count, text) = each(
    (`{{Empty}}`, 1, ""),
    (`{{Empty|a long name for an argument=x}}`, 1, ""),
    (`{{{1|x}}}`, 1, "x"),
    (`{{#if:|no|x}}`, 1, "x"),
    (`{{#ifeq:||x}}`, 1, "x"),
    (`{{Id|x}}`, 2, "x"),
    (`{{#if:{{{1|}}}|no|{{{2|{{{3|word}}}}}}}}`, 4, "word"),
    (`{{#if:||`.repeat(20) + "a few more words" + "}}".repeat(20), 20, "a few more words"),
  )

  expect thousands_of(markup, 1_000 / count) == :text(text.repeat(1_000_000 / count))
}

test "a page has 2 MB of text, however many templates that passes through" {
  templates = chain(each(1, 2, 40), call => call, "x".repeat(100_000))
  expect expanded(`{{T0}}`.repeat(18), templates) == :text("x".repeat(1_800_000))
  expect expanded(`{{T0}}`.repeat(20), templates) == :too_large
}

test "whatever a runaway page repeats, it's stopped" {
  set_time_limit(5m)
  markup = each(
    `{{Empty}}`,
    `{{{1|}}}`,
    `{{#if:|}}`,
    `{{Row}}`,
    `{{Gone}}`,
    "x",
    `{{Empty` + "|".repeat(150) + "}}",
  )

  expect thousands_of(markup, 25_000) == :too_large
}
