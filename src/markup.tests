test "arguments without a name are numbered, skipping the named ones" {
  expect parse(`{{ Box |a| size =b|c}}`) == [
    Node.call("Box", [
      Argument { name: "1", value: [:text("a")] },
      Argument { name: "size", value: [:text("b")] },
      Argument { name: "2", value: [:text("c")] },
    ]),
  ]
}

test "a run of closing braces closes the innermost first" {
  expect parse(`{{{a|{{B}}}}}`) == [Node.parameter("a", some([:call("B", [])]))]
  expect parse(`{{B|{{{a}}}}}`)
    == [Node.call("B", [Argument { name: "1", value: [:parameter("a", none)] }])]
}

test "calls are found wherever they stand" {
  text = `{{A|{{B}}}} {{{x|{{C}}}}} {{#if:{{D}}|{{E}}|{{F}}}} {{#ifeq:{{G}}|{{H}}|{{A}}}}`
  expect calls_in(parse(text)) == ["A", "B", "C", "D", "E", "F", "G", "H"]
  expect calls_in(parse(`<nowiki>{{A}}</nowiki>`)).is_empty()
}

expect parse("<nowiki></nowiki>") == []

test "malformed markup is refused, with its place" {
  expect parse(
    each(`ab{{A`, `ab{{A|x}`, `ab{{{a}}`, `ab{{{a|b|c}}}`, `ab{{A{{B}}}}`)
  ) fails SyntaxError { mistake: :unclosed_braces, offset: 2 }
  expect parse(`{{}}`) fails SyntaxError { mistake: :bad_name, offset: 2 }
  expect parse(`{{ {{{name}}} }}`) fails SyntaxError { mistake: :bad_name, offset: 3 }
  expect parse(
    each(`{{#if:a}}`, `{{#if:a|b|c|d}}`, `{{#ifeq:a|b}}`, `{{#switch:a|b}}`)
  ) fails SyntaxError { mistake: :bad_condition, offset: 0 }
  expect parse(each(`{{{a|b|{{}}}}}`, `{{{a|[[b|c}}}`)) fails SyntaxError {
    mistake: :unclosed_braces,
    offset: 0,
  }

  expect parse(`{{#if:a|b|c|{{}}}}`) fails SyntaxError { mistake: :bad_condition, offset: 0 }
  expect parse("a<nowiki>b") fails SyntaxError { mistake: :unclosed_nowiki, offset: 1 }
}

test "links that are never closed, or are nested deeply, can fill a whole text" {
  (opened, closed) = ("[[a|".repeat(33_000), "]]".repeat(33_000))
  arguments = each((opened, 33_001), (opened + closed, 1), (closed + opened, 33_001))
  [:call(_, found)] = parse(`{{Link|` + arguments.0 + "}}")[..] else panic("it's one call")
  expect found.size == arguments.1
}

test "braces nest 40 deep" {
  expect parse(`{{A|`.repeat(40) + "}}".repeat(40)).size == 1
  expect parse(`{{A|`.repeat(41) + "}}".repeat(41)) fails SyntaxError { mistake: :too_deep, .. }
}

const pieces: List<Text> = [
  `{`,
  `{{`,
  "}",
  "}}",
  "|",
  "=",
  "[[",
  "]]",
  "#if:",
  "#ifeq:",
  "é",
  " ",
  "<nowiki>",
  "</nowiki>",
]

test "any jumble of markup is parsed or refused" (picks: List<u8>) {
  text = picks.map(pick => pieces[Int(pick) % pieces.size]).join("")
  _ = parse(text) catch e { expect e.offset <= text.size }
}
