// A slow, plain wiki, which shares no code with the real one. It holds markup as trees, knows
// nothing of dependencies, and expands every page for every question.
import random { Rng }

pub type Markup =
  | word(Text)
  | pair(Markup, Markup)
  | parameter(default: Markup)
  | call(template: Text, argument: Markup?)
  | unless_blank(Markup, Markup, Markup)
  | if_equal(Markup, Markup, Markup)

pub const template_names: List<Text> = ["A", "B", "C"]

pub fn pick(edit rng: Rng, choices: [Text]) -> Text { choices[rng.below(choices.size)] }

pub fn random_markup(edit rng: Rng, depth: Int = 2) -> Markup {
  if depth <= 0 { return :word(pick(edit rng, ["", "x", "y", "-"])) }
  parts = List.filled_by(3, _ => random_markup(edit rng, depth - 1))
  match rng.below(8) {
    0 => random_markup(edit rng, 0)
    1 | 2 => :pair(parts[0], parts[1])
    3 => :parameter(parts[0])
    4 => :call(pick(edit rng, template_names), none)
    5 => :call(pick(edit rng, template_names), parts[0])
    6 => :unless_blank(parts[0], parts[1], parts[2])
    else => :if_equal(parts[0], parts[1], parts[2])
  }
}

pub fn Markup.written(self) -> Text {
  match self {
    :word(text) => text
    :pair(a, b) => a.written() + b.written()
    :parameter(default) => "\{\{\{1|{default.written()}}}}"
    :call(name, none) => "\{\{{name}}}"
    :call(name, some(argument)) => "\{\{{name}|{argument.written()}}}"
    :unless_blank(test, a, b) => "\{\{#if:{test.written()}|{a.written()}|{b.written()}}}"
    :if_equal(a, b, then) => "\{\{#ifeq:{a.written()}|{b.written()}|{then.written()}}}"
  }
}

// A page that has loops has no text.
pub data Shown { text: Text, loops: Set<Text> }

type Frame { templates: Map<Text, Markup>, stack: List<Text> = [], argument: Text? = none }

fn Frame.run(self, markup: Markup, edit loops: Set<Text>) -> Text {
  match markup {
    :word(text) => text
    :pair(a, b) => @run(a, edit loops) + @run(b, edit loops)
    :parameter(default) => @argument else @run(default, edit loops)
    :unless_blank(test, a, b) => if @run(test, edit loops) != "" {
      @run(a, edit loops)
    } else {
      @run(b, edit loops)
    }
    :if_equal(a, b, then) => if @run(a, edit loops) == @run(b, edit loops) {
      @run(then, edit loops)
    } else {
      ""
    }
    :call(name, given) => {
      argument = given.map(value => @run(value, edit loops))
      stack = @stack + [name]
      if @stack.find(name) is some(start) {
        loops.add(stack[start..].join(" "))
        return ""
      }

      body = @templates.get(name) else return "[[Template:{name}]]"
      Frame { templates: @templates, stack, argument }.run(body, edit loops)
    }
  }
}

fn show(page: Markup, templates: Map<Text, Markup>) -> Shown {
  var loops = Set<Text>()
  text = Frame { templates }.run(page, edit loops)
  Shown { text: if loops.is_empty() { text } else { "" }, loops }
}

pub data Change { title: Text, before: Shown, after: Shown }

pub fn Change.creates_loop(self) -> Bool { not @before.loops.has_all(@after.loops) }

pub data PlainWiki { pages: Map<Text, Markup> = Map(), edits: List<(Text, Markup?)> = [] }

// A template's texts by revision, from 0.
pub fn PlainWiki.history(self, template: Str) -> List<Markup?> {
  var texts: List<Markup?> = [none]
  for (name, text) in @edits {
    if name == template { texts.push(text) }
  }

  texts
}

pub fn PlainWiki.latest(self, template: Str) -> Markup? {
  texts = @history(template)
  texts[texts.size - 1]
}

fn PlainWiki.templates_with(self, template: Str, text: Markup?) -> Map<Text, Markup> {
  Map.of_pairs(
    template_names.filter_map(
      name => some((name, try if name == template { text } else { @latest(name) }))
    )
  )
}

// The pages that differ between two texts of a template, by title.
pub fn PlainWiki.changes(self, template: Str, from: Markup?, to: Markup?) -> List<Change> {
  @pages
    .map((title, page) => Change {
      title,
      before: show(page, @templates_with(template, from)),
      after: show(page, @templates_with(template, to)),
    })
    .filter(change => change.before != change.after)
    .sorted_by(change => change.title)
}
