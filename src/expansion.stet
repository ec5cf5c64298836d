// Expands a page's markup into the text that its readers see.
import ./markup { Argument, Condition, Node }

// Returns a template's markup, or none if there's no such template.
pub type Lookup = fn(Str) -> Text?

// A page that loops or is too large has no text, so a condition can't swallow the error and hide
// it from a preview. Each loop is written as in "A > B > A", and they're sorted.
pub type Expanded = text(Text) | loops(List<Text>) | too_large

// A few templates that each call the next twice could otherwise run for years. `max_work` counts
// each byte that's parsed or produced, and `node_work` for each piece of markup that's expanded.
const max_work = 2_000_000
const node_work = 10
const max_call_depth = 40

data TooLarge {}

type Values = Map<Text, Text>

type Expander {
  work: Int = 0,
  parsed: Map<Text, Frozen<List<Node>>> = Map(),
  calling: List<Text> = [],  // The templates that are being expanded, outermost first.
  loops: Set<Text> = Set(),
}

// Adds what it cost to `work`. The page and the templates have to be valid markup.
pub fn expand(page: Str, lookup: Lookup, edit work: Int) -> Expanded {
  var expander = Expander {}
  expanded = expander.page(page, lookup) catch TooLarge(_) { Expanded.too_large }
  work += expander.work
  expanded
}

fn Expander.page(edit self, source: Str, lookup: Lookup) -> Expanded {
  nodes = @parse(source)
  text = @nodes(nodes, Values(), lookup)
  if @loops.is_empty() { :text(text) } else { :loops(@loops.keys().sorted()) }
}

fn Expander.spend(edit self, work: Int) {
  @work += work
  if @work > max_work { fail TooLarge {} }
}

fn Expander.parse(edit self, source: Str) -> List<Node> {
  @spend(source.size)
  markup.parse(source) catch _ { panic("markup is checked before it's stored") }
}

fn Expander.nodes(edit self, nodes: [Node], values: Values, lookup: Lookup) -> Text {
  var output = ""
  for node in nodes {
    // allow(may-not-terminate): Calls stop at `max_call_depth`, and the parser limits nesting.
    piece = @node(node, values, lookup)
    @spend(node_work + piece.size)
    output.add(piece)
  }

  output
}

fn Expander.node(edit self, node: Node, values: Values, lookup: Lookup) -> Text {
  match node {
    :text(text) => text
    :parameter(name, default) => {
      if values.get(name) is some(value) { return value }
      if default is some(nodes) { @nodes(nodes, values, lookup) } else { "\{\{\{{name}}}}" }
    }
    :call(template, arguments) => @call(template, arguments, values, lookup)
    :choice(condition, if_true, if_false) => {
      branch = if @holds(condition, values, lookup) { if_true } else { if_false }
      @trimmed(branch, values, lookup)
    }
  }
}

fn Expander.trimmed(edit self, nodes: [Node], values: Values, lookup: Lookup) -> Text {
  @nodes(nodes, values, lookup).trim()
}

fn Expander.holds(edit self, condition: Condition, values: Values, lookup: Lookup) -> Bool {
  match condition {
    :not_blank(test) => not @trimmed(test, values, lookup).is_empty()
    :equal(left, right) => @trimmed(left, values, lookup) == @trimmed(right, values, lookup)
  }
}

fn Expander.call(
  edit self,
  template: Str,
  arguments: [Argument],
  values: Values,
  lookup: Lookup,
) -> Text {
  // Arguments belong to the caller, so {{A|{{A}}}} isn't a loop.
  var passed = Values()
  for argument in arguments {
    @spend(node_work + argument.name.size)
    passed[argument.name] = @trimmed(argument.value, values, lookup)
  }

  // Expansion goes on after a loop, so that an old loop doesn't hide a new one further down.
  if @calling.find(template) is some(start) {
    path = "{@calling[start..].join(" > ")} > {template}"
    @spend(path.size)
    @loops.add(path)
    return ""
  }

  body = @body(template, lookup) else return "[[Template:{template}]]"
  if @calling.size == max_call_depth { fail TooLarge {} }
  @calling.push(template)
  text = @nodes(body.value, passed, lookup)
  _ = @calling.pop()
  text
}

fn Expander.body(edit self, template: Str, lookup: Lookup) -> Frozen<List<Node>>? {
  if @parsed.get(template) is some(known) { return known }
  source = try lookup(template)
  body = Frozen.of(@parse(source))
  @parsed[template] = body
  body
}

// Counts the marks that missing templates and missing parameters leave in expanded text.
pub fn count_unresolved(text: Str) -> Int { text.count("[[Template:") + text.count("\{\{\{") }
