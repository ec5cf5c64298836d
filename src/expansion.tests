fn expanded(page: Str, templates: List<(Text, Text)> = []) -> Expanded {
  var work = 0
  by_name = Map.of_pairs(templates)
  expand(page, name => by_name.get(name), edit work)
}

expect expanded(`a | b }} { é <b>`) == :text(`a | b }} { é <b>`)
expect expanded(`<nowiki>{{A|}}</nowiki>`) == :text(`{{A|}}`)
expect expanded(`{{Gone|x}}`) == :text("[[Template:Gone]]")

test "a parameter is its argument, or else its default, or else stays as it's written" {
  box: List<(Text, Text)> = [("Box", `{{{1}}}/{{{size|small}}}`)]
  expect expanded(`{{Box| a | size = big }}`, box) == :text("a/big")
  expect expanded(`{{Box|a|size=}}`, box) == :text("a/")
  expect expanded(`{{Box|a|1=b}}`, box) == :text("b/small")
  expect expanded(`{{Box}}`, box) == :text(`{{{1}}}/small`)
}

test "a template sees only its own arguments" {
  expect expanded(`{{A|x}}`, [("A", `{{B}} {{B|{{{1}}}!}}`), ("B", `{{{1|none}}}`)])
    == :text("none x!")
}

test "conditions" {
  expect expanded(`{{#if: x | yes | no }}{{#if: | yes | no }}{{#if: | yes }}`) == :text("yesno")
  expect expanded(`{{#ifeq: a |a| same | other }}{{#ifeq:a|A|same|other}}`) == :text("sameother")
}

test "a template that's called while it's being expanded is a loop" {
  templates: List<(Text, Text)> = [("A", `{{B}}`), ("B", `{{C}}`), ("C", `{{B}}`), ("D", `{{D}}`)]
  expect expanded(`{{D}}{{A}}{{D}}`, templates) == :loops(["B > C > B", "D > D"])
  expect expanded(each(`{{#if:{{D}}|x|x}}`, `{{Gone|{{D}}}}`), templates) == :loops(["D > D"])
}

test "a call in an argument or an untaken branch isn't a loop" {
  expect expanded(`{{A|{{A|x}}}}`, [("A", `({{{1}}})`)]) == :text("((x))")
  guarded: List<(Text, Text)> = [("A", `{{#if:{{{1|}}}|{{A}}|end}}`)]
  expect expanded(`{{A}}`, guarded) == :text("end")
  expect expanded(`{{A|go}}`, guarded) == :loops(["A > A"])
}

// Templates T0 to T(size - 1), of which each calls the next as `wrap` says.
fn chain(size: Size, wrap: fn(Str) -> Text) -> List<(Text, Text)> {
  List.filled_by(size, i => ("T{i}", if i == size - 1 { "" } else { wrap("\{\{T{i + 1}}}") }))
}

test "calls go 40 deep" {
  expect expanded(`{{T0}}`, chain(40, call => call)) == :text("")
  expect expanded(`{{T0}}`, chain(41, call => call)) == :too_large
}

test "an explosion of calls is stopped, even if it produces no text" {
  expect expanded(`{{T0}}`, chain(40, call => call.repeat(2))) == :too_large
}
