// Expands a page's markup into the text that its readers see.
import ./markup { Argument, Condition, Node }

// Returns a template's markup, or none if there's no such template.
pub type Lookup = fn(Str) -> Text?

// What a reader gets. A page that loops or is too large has no text, so a condition can't swallow
// the error and hide it from a preview. Each loop is written as in "A > B > A", and they're sorted.
pub type Content = text(Text) | loops(List<Text>) | too_large

// `marks` is how many missing templates and parameters the text shows. It's kept apart, since a
// page whose text stays the same isn't affected.
pub data Expansion { content: Content, marks: Int = 0 }

// A few templates that each call the next twice could otherwise run for years. A byte of text
// counts when it's parsed, and each time that it's written. An operation is a call, a parameter
// or a condition.
const max_text = 2_000_000
const max_operations = 1_200_000
const max_arguments = 3_000_000
const max_call_depth = 40

// What an operation or an argument costs. The unit of work is the cost of one byte of text.
const work_per_operation = 10

data TooLarge {}

// The text so far. Everything is written straight to its end, so that no level of calls copies it.
type Output {
  text: Text = "",
  marks: Int = 0,
  skips_spaces: Bool = false,  // It's at the start of something that's trimmed.
}

// Where something that's trimmed began.
data Start { at: Size, skips_spaces: Bool }

fn Output.add(edit self, piece: Str) {
  kept = if @skips_spaces { piece.trim_start() } else { piece }
  if not kept.is_empty() { @skips_spaces = false }
  @text.add(kept)
}

fn Output.begin_trimmed(edit self) -> Start {
  Start { at: @text.size, skips_spaces: replace(edit @skips_spaces, true) }
}

fn Output.end_trimmed(edit self, start: Start) {
  @text.truncate(start.at + @text[start.at..].trim_end().size)
  @skips_spaces = start.skips_spaces and @text.size == start.at
}

type Values = Map<Str, Output>

// `body` is none if there's no such template, or while it's being expanded.
data Template { name: Text, body: List<Node>? }

type Expander {
  text: Int = 0,
  operations: Int = 0,
  arguments: Int = 0,
  // Those that have been called. The next two have positions in it.
  templates: List<Template> = [],
  positions: Map<Text, Size> = Map(),
  calling: List<Size> = [],  // The templates that are being expanded, outermost first.
  loops: Set<Text> = Set(),
}

// Adds what it cost to `work`. The page and the templates have to be valid markup.
pub fn expand(page: Str, lookup: Lookup, edit work: Int) -> Expansion {
  var expander = Expander {}
  expansion = expander.page(page, lookup) catch TooLarge(_) { Expansion { content: :too_large } }
  work += expander.text + work_per_operation * (expander.operations + expander.arguments)
  expansion
}

fn Expander.page(edit self, source: Str, lookup: Lookup) -> Expansion {
  nodes = @parse(source)
  var output = Output {}
  @nodes(nodes, Values(), lookup, edit output)
  if not @loops.is_empty() { return Expansion { content: :loops(@loops.keys().sorted()) } }

  Expansion { marks: output.marks, content: :text(take output.text) }
}

fn spend(edit spent: Int, amount: Int, limit: Int) {
  spent += amount
  if spent > limit { fail TooLarge {} }
}

fn Expander.parse(edit self, source: Str) -> List<Node> {
  spend(edit @text, source.size, max_text)
  markup.parse(source) catch _ { panic("markup is checked before it's stored") }
}

// Trimming can't cut a mark, which has no space at either end.
fn Expander.write(edit self, piece: Str, edit output: Output, marks: Int = 0) {
  spend(edit @text, piece.size, max_text)
  output.add(piece)
  output.marks += marks
}

fn Expander.nodes(edit self, nodes: [Node], values: Values, lookup: Lookup, edit output: Output) {
  for node in nodes {
    if node is not :text(_) { spend(edit @operations, 1, max_operations) }

    // allow(may-not-terminate): Calls stop at `max_call_depth`, and the parser limits nesting.
    @node(node, values, lookup, edit output)
  }
}

fn Expander.node(edit self, node: Node, values: Values, lookup: Lookup, edit output: Output) {
  match node {
    :text(text) => @write(text, edit output)
    :parameter(name, default) => if values.get(name) is some(value) {
      @write(value.text, edit output, value.marks)
    } else if default is some(nodes) {
      @nodes(nodes, values, lookup, edit output)
    } else {
      @write("\{\{\{{name}}}}", edit output, marks: 1)
    }
    :call(template, arguments) => @call(template, arguments, values, lookup, edit output)
    :choice(condition, if_true, if_false) => {
      branch = if @holds(condition, values, lookup) { if_true } else { if_false }
      @trimmed(branch, values, lookup, edit output)
    }
  }
}

fn Expander.trimmed(edit self, nodes: [Node], values: Values, lookup: Lookup, edit output: Output) {
  start = output.begin_trimmed()
  @nodes(nodes, values, lookup, edit output)
  output.end_trimmed(start)
}

// Expands an argument or a test, which doesn't go into the text around it.
fn Expander.value(edit self, nodes: [Node], values: Values, lookup: Lookup) -> Output {
  var output = Output {}
  @trimmed(nodes, values, lookup, edit output)
  output
}

fn Expander.holds(edit self, condition: Condition, values: Values, lookup: Lookup) -> Bool {
  match condition {
    :not_blank(test) => not @value(test, values, lookup).text.is_empty()
    :equal(left, right) => @value(left, values, lookup).text == @value(right, values, lookup).text
  }
}

fn Expander.call(
  edit self,
  template: Str,
  arguments: [Argument],
  values: Values,
  lookup: Lookup,
  edit output: Output,
) {
  // Arguments belong to the caller, so {{A|{{A}}}} isn't a loop.
  spend(edit @arguments, arguments.size, max_arguments)
  var passed = Values()
  for argument in arguments {
    passed[argument.name] = @value(argument.value, values, lookup)
  }

  // Expansion goes on after a loop, so that an old loop doesn't hide a new one further down.
  position = @position_of(template, lookup)
  if @calling.find(position) is some(start) {
    path = "{@calling[start..].map(at => @templates[at].name[..]).join(" > ")} > {template}"
    spend(edit @text, path.size, max_text)
    @loops.add(path)
    return
  }

  body = @templates[position].body.take()
    else return @write("[[Template:{template}]]", edit output, marks: 1)
  if @calling.size == max_call_depth { fail TooLarge {} }
  @calling.push(position)
  @nodes(body, passed, lookup, edit output)
  _ = @calling.pop()
  @templates[position].body = body
}

fn Expander.position_of(edit self, name: Str, lookup: Lookup) -> Size {
  if @positions.get(name) is some(known) { return known }
  body = if lookup(name) is some(source) { some(@parse(source)) } else { none }
  position = @templates.size
  @templates.push(Template { name, body })
  @positions[name] = position
  position
}
