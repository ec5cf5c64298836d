// A slow, plain wiki, which shares no code with the real one. It holds markup as trees, keeps no
// record of dependencies, and expands every page for every question.
import random { Rng }
import ./difference { Hunk, Kind }
import ./patterns { Pattern }

pub data Argument { name: Text?, value: Markup }

pub type Markup =
  | word(Text)
  | lookalike(Text)  // It reads as a missing template or parameter would.
  | flood            // Ten million z's, which no page has room for.
  | pair(Markup, Markup)
  | link(target: Markup, label: Markup)
  | parameter(name: Text, default: Markup?)
  | call(template: Text, arguments: List<Argument>)
  | unless_blank(Markup, Markup, Markup)
  | if_equal(Markup, Markup, Markup)

pub const template_names: List<Text> = ["A", "B", "C"]

// The real wiki needs this template, under the name Ten, to expand a `flood`.
pub const tenfold = `{{{1}}}`.repeat(10)

pub fn pick(edit rng: Rng, choices: [Text]) -> Text { choices[rng.below(choices.size)] }

// Every text of up to this many characters, each of which is a, b or a line break.
pub fn small_texts(size: Int) -> List<Text> {
  if size <= 0 { return [""] }
  small_texts(size - 1).flat_map(rest => ["a{rest}", "b{rest}", "\n{rest}"]) + [""]
}

pub fn random_markup(edit rng: Rng, depth: Int = 2) -> Markup {
  if depth <= 0 {
    return :word(pick(edit rng, ["", "x", "y", "-", " ", "\n", " x\n"]))
  }

  parts = List.filled_by(3, _ => random_markup(edit rng, depth - 1))
  match rng.below(20) {
    0 => random_markup(edit rng, 0)
    1 => :lookalike(pick(edit rng, ["[[Template:A]]", `{{{1}}}`]))
    2 => :flood
    3..=6 => :pair(parts[0], parts[1])
    7 => :link(parts[0], parts[1])
    8 | 9 => :parameter(pick(edit rng, ["1", "2", "n"]), parts[0])
    10 => :parameter(pick(edit rng, ["1", "2", "n"]), none)
    11..=16 => {
      names: List<Text?> = [none, none, "1", "n"]
      arguments = parts[..rng.below(3)].map(value => Argument { name: names[rng.below(4)], value })
      :call(pick(edit rng, template_names), arguments)
    }
    17 | 18 => :unless_blank(parts[0], parts[1], parts[2])
    else => :if_equal(parts[0], parts[1], parts[2])
  }
}

pub fn Markup.written(self) -> Text {
  match self {
    :word(text) => text
    :lookalike(text) => if text.starts_with("[") { text } else { "<nowiki>{text}</nowiki>" }
    :flood => `{{Ten|`.repeat(7) + "z" + "}}".repeat(7)
    :pair(a, b) => a.written() + b.written()
    :link(a, b) => "[[ {a.written()}|{b.written()} ]]"
    :parameter(name, none) => "\{\{\{{name}}}}"
    :parameter(name, some(default)) => "\{\{\{{name}|{default.written()}}}}"
    :call(name, arguments) => "\{\{ {name}{arguments.map(given => given.written()).join("")}}}"
    :unless_blank(test, a, b) => "\{\{#if:{test.written()}|{a.written()}|{b.written()}}}"
    :if_equal(a, b, then) => "\{\{#ifeq:{a.written()}|{b.written()}|{then.written()}}}"
  }
}

fn Argument.written(self) -> Text {
  if @name is some(name) { "| {name} ={@value.written()}" } else { "|{@value.written()}" }
}

// The templates that it names, in any branch.
fn Markup.calls(self) -> List<Text> {
  match self {
    :word(_) | :lookalike(_) | :flood | :parameter(_, none) => []
    :pair(a, b) | :link(a, b) => a.calls() + b.calls()
    :parameter(_, some(default)) => default.calls()
    :call(name, arguments) => arguments.flat_map(given => given.value.calls()) + [name]
    :unless_blank(a, b, c) | :if_equal(a, b, c) => a.calls() + b.calls() + c.calls()
  }
}

type Templates = Map<Text, Markup>

// Unlike the real wiki, the model never gives up, so it knows a page's loops however large it is.
pub data Shown {
  text: Text = "",
  missing: Int = 0,
  loops: Set<Text> = Set(),
  is_too_large: Bool = false,
}

// While a page is expanded, this is in each mark that a missing template or parameter leaves.
const tag = "*"

type Frame { templates: Templates, stack: List<Text> = [], values: Map<Text, Text> = Map() }

fn Frame.run(self, markup: Markup, edit shown: Shown) -> Text {
  match markup {
    :word(text) | :lookalike(text) => text
    :flood => {
      shown.is_too_large = true
      "z"
    }
    :pair(a, b) => @run(a, edit shown) + @run(b, edit shown)
    :link(a, b) => "[[ {@run(a, edit shown)}|{@run(b, edit shown)} ]]"
    :parameter(name, none) => @values.get(name) else "\{\{\{{tag}{name}}}}"
    :parameter(name, some(default)) => @values.get(name) else @run(default, edit shown)
    :unless_blank(test, a, b) => {
      is_blank = @trimmed(test, edit shown) == ""
      @trimmed(if is_blank { b } else { a }, edit shown)
    }
    :if_equal(a, b, then) => {
      are_equal =
        @trimmed(a, edit shown).replace(tag, "") == @trimmed(b, edit shown).replace(tag, "")
      if are_equal { @trimmed(then, edit shown) } else { "" }
    }
    :call(name, arguments) => {
      var values = Map<Text, Text>()
      for at, given in arguments {
        position = arguments[..at].count(earlier => earlier.name is none) + 1
        values[given.name else "{position}"] = @trimmed(given.value, edit shown)
      }

      stack = @stack + [name]
      if @stack.find(name) is some(start) {
        shown.loops.add(stack[start..].join(" > "))
        return ""
      }

      body = @templates.get(name) else return "[[Template:{tag}{name}]]"
      Frame { templates: @templates, stack, values }.run(body, edit shown)
    }
  }
}

fn Frame.trimmed(self, markup: Markup, edit shown: Shown) -> Text {
  @run(markup, edit shown).trim()
}

fn show(lines: [Markup], templates: Templates) -> Shown {
  var shown = Shown {}
  text = lines.map(line => Frame { templates }.run(line, edit shown)).join("\n")
  Shown { ..shown, text: text.replace(tag, ""), missing: text.count(tag) }
}

fn Shown.has_error(self) -> Bool { @is_too_large or not @loops.is_empty() }

// What a reviewer sees of the page.
pub fn Shown.visible(self) -> Text {
  if @is_too_large { return "Too large to expand\n" }
  if @loops.is_empty() { return @text }
  @loops.keys().sorted().map(path => "Template loop: {path}\n").join("")
}

// Every chain of calls that could be made from here, up to its first repeat.
fn chains(markup: Markup, templates: Templates, made: List<Text>) -> List<List<Text>> {
  markup.calls().flat_map(name => {
    chain = made + [name]
    body = if made.has(name) { none } else { templates.get(name) }
    if body is some(next) { chains(next, templates, chain) + [chain] } else { [chain] }
  })
}

// `templates` has the two texts that are compared, as written.
pub data PagePreview {
  title: Text,
  written: Text,
  templates: Text,
  before: Shown,
  after: Shown,
  may_loop: Bool,
}

// Writing a line below a page alters nothing, so this is what its review stands for. Beside an
// error, that line would be one of those that change, so such a page stands just as it's shown.
pub fn PagePreview.with_line_below(self) -> PagePreview {
  if @before.has_error() or @after.has_error() { return self }
  var page = copy self
  below = if @written.ends_with("\n") { "More." } else { "\nMore." }
  page.before.text += below
  page.after.text += below
  page
}

pub fn PagePreview.creates_loop(self) -> Bool { not @before.loops.has_all(@after.loops) }

// The page's kind, by the table in README.md.
pub fn PagePreview.kind(self) -> Kind? {
  if @before.visible() == @after.visible() {
    return if @after.is_too_large and @may_loop { :possible_loop } else { none }
  }

  if @after.is_too_large { return :too_large }
  if @creates_loop() or (@before.is_too_large and @after.has_error()) { return :new_loop }
  if @before.has_error() { return :repaired }
  (was, is_now) = (words_of(@before.text), words_of(@after.text))
  if is_now.is_empty() and not was.is_empty() { return :blanked }
  if @after.missing > @before.missing { return :unresolved }
  if was == is_now { return :spacing }
  common = count_common(was, is_now)
  if common == was.size { :added } else if common == is_now.size { :removed } else { :replaced }
}

pub fn PagePreview.pattern(self) -> Pattern {
  if @before.has_error() or @after.has_error() { return Pattern {} }
  plain_pattern(@before.text, @after.text, @templates)
}

fn words_of(text: Str) -> List<Text> {
  var spaced = ""
  for char in text.replace("\u{a0}", " ").chars {
    spaced.add(if char is 'a'..='z' | 'A'..='Z' | '0'..='9' | 'é' { "{char}" } else { " {char} " })
  }

  spaced.words().map(word => copy word)
}

// `templates` has both of the template's texts, as written.
pub fn plain_pattern(before: Str, after: Str, templates: Str) -> Pattern {
  (was, is_now, known) = (words_of(before), words_of(after), words_of(templates))
  Pattern { lost: surplus(was, is_now, known), gained: surplus(is_now, was, known) }
}

// The words that `a` has more of than `b`.
fn surplus(a: [Text], b: [Text], known: [Text]) -> List<Text> {
  more = a.filter(word => a.count(it => it == word) > b.count(it => it == word))
  names = Set.of(more.map(word => if known.has(word) { copy word } else { Text("(other)") }))
  names.keys().sorted_by(name => (name != "(other)", copy name))
}

// The length of the longest sequence that both have.
fn count_common(a: [Text], b: [Text]) -> Int {
  var row = List.filled(b.size + 1, 0)
  for item in a {
    above = copy row
    for at, other in b {
      row[at + 1] = if item == other { above[at] + 1 } else { max(above[at + 1], row[at]) }
    }
  }

  row[b.size]
}

// A line includes its line break.
fn lines_of(text: Str) -> List<Text> {
  text.replace("\n", "\n\r").split('\r').filter(line => line != "").map(line => copy line)
}

// Whether these hunks make the whole edit, with as few lines as can be. Where lines repeat, there
// may be several right answers.
pub fn PagePreview.is_shown_by(self, hunks: [Hunk]) -> Bool {
  (was, is_now) = (lines_of(@before.visible()), lines_of(@after.visible()))
  removed = hunks.sum(hunk => lines_of(hunk.removed).size)
  turns_into(was, is_now, hunks) and was.size - removed == count_common(was, is_now)
}

fn turns_into(was: [Text], is_now: [Text], hunks: [Hunk]) -> Bool {
  var lines: List<Text> = copy was
  for hunk in hunks.reversed() {
    (start, removed) = (hunk.line - 1, lines_of(hunk.removed))
    if lines[start..].first_items(removed.size) != removed { return false }
    lines = lines[..start] + lines_of(hunk.added) + lines[start + removed.size..]
  }

  lines == is_now
}

// Where a hunk is, by NOTES.md: the line that it's at, and every equal line above that.
pub fn PagePreview.place_of(self, hunk: Hunk) -> List<Text> {
  text = @before.visible()
  lines = text.split('\n').map(line => copy line)
  above = lines[..if hunk.removed == "" { hunk.line - 1 } else { hunk.line }]
  above.filter(line => above.last() == some(line))
}

// A page is a list of lines, each of which may expand to several.
pub data PlainWiki { pages: Map<Text, List<Markup>> = Map(), edits: List<(Text, Markup?)> = [] }

// A template's texts by revision, from 0.
pub fn PlainWiki.history(self, template: Str) -> List<Markup?> {
  var texts: List<Markup?> = [none]
  for (name, text) in @edits {
    if name == template { texts.push(text) }
  }

  texts
}

pub fn PlainWiki.latest(self, template: Str) -> Markup? {
  texts = @history(template)
  texts[texts.size - 1]
}

fn PlainWiki.templates_with(self, template: Str, text: Markup?) -> Templates {
  Map.of_pairs(
    template_names.filter_map(
      name => some((name, try if name == template { text } else { @latest(name) }))
    )
  )
}

pub fn PlainWiki.show(self, page: [Markup]) -> Shown { show(page, @templates_with("", none)) }

// Whether some page may call both templates, directly or through others, when each has its latest
// text or one of these.
pub fn PlainWiki.may_call_both(
  self,
  first: Text,
  first_texts: [Markup?],
  second: Text,
  second_texts: [Markup?],
) -> Bool {
  for first_text in first_texts + [@latest(first)] {
    edited = PlainWiki { ..self, edits: @edits + [(first, first_text)] }
    for second_text in second_texts + [@latest(second)] {
      templates = edited.templates_with(second, second_text)
      for _, page in @pages {
        called = page.flat_map(line => chains(line, templates, [])).flat_map(chain => chain)
        if called.has(first) and called.has(second) { return true }
      }
    }
  }

  false
}

// Every page under two texts of a template, by title.
pub fn PlainWiki.preview(self, template: Text, from: Markup?, to: Markup?) -> List<PagePreview> {
  (old_templates, new_templates) = (@templates_with(template, from), @templates_with(template, to))
  @pages
    .map((title, page) => {
      possible = page.flat_map(line => chains(line, new_templates, []))
      PagePreview {
        title,
        written: page.map(line => line.written()).join("\n"),
        templates: "{from?.written() else ""} {to?.written() else ""}",
        before: show(page, old_templates),
        after: show(page, new_templates),
        may_loop: possible.any(chain => chain.has(template))
          and possible.any(chain => Set.of(chain).size < chain.size),
      }
    })
    .sorted_by(page => page.title)
}
