// Parses the text of pages and templates. The syntax is a small part of MediaWiki's, except that
// malformed markup is refused, and a call always names its template outright. So the templates that
// a text may call are known without expanding it.
import scan { Scanner }
import ./names { Name }

pub type Node =
  | text(Text)
  | parameter(name: Name, default: List<Node>?)
  | call(template: Name, arguments: List<Argument>)
  | choice(condition: Condition, if_true: List<Node>, if_false: List<Node>)

// Arguments without a name are called "1", "2" and so on.
pub data Argument { name: Text, value: List<Node> }

pub type Condition = not_blank(List<Node>) | equal(List<Node>, List<Node>)

pub table Mistake | description: Literal {
  bad_name        | "a name isn't valid"
  unclosed_braces | "these braces aren't closed"
  unclosed_nowiki | "this nowiki tag isn't closed"
  bad_condition   | "a condition is #if with one test or #ifeq with two, and then one or two branches"
  too_deep        | "the braces are nested too deeply"
}

pub data SyntaxError { mistake: Mistake, offset: Size }

const max_nesting = 40

const special = ascii_set("\{}|<")
const name_end = ascii_set("\{}|=")
const brackets = ascii_set("[]")

pub fn parse(text: Str) -> List<Node> {
  var input = scan.new(text), links = Links {}
  parse_nodes(edit input, 0, edit links)
}

// Follows the links within one pair of braces. A bar is only known to be in one once that's closed.
// Bars go by the position of the part that follows them.
type Links {
  inside: Set<Size> = Set(),   // The bars that are in a closed link.
  undecided: List<Size> = [],  // Those since the first `[[` that's still open.
  open: List<Size> = [],       // How many were undecided at each such `[[`.
}

fn Links.follow(edit self, text: Str) {
  var input = scan.new(text)
  while not input.is_at_end() {
    if input.eat("[[") {
      @open.push(@undecided.size)
    } else if input.eat("]]") {
      if @open.pop() is some(size) { @inside.extend(@undecided.split_off(size)) }
    } else {
      _ = input.next()
      _ = input.eat_until_one_of(brackets)
    }
  }
}

// What's between two bars. `lead` is the first of those and the label, as they were written.
data Part { lead: Str, label: Text?, nodes: List<Node> }

// Reads the parts that are left in these braces, and may stop once it has `most`. A bar in a link
// doesn't begin one, unless there would then be fewer than `fewest`.
fn parse_parts(
  edit input: Scanner,
  nesting: Int,
  fewest: Int = 1,
  most: Int? = none,
  has_labels: Bool = false,
) -> List<Part> {
  var parts = List<Part>(), links = Links {}, start = input.offset()
  loop {
    label = if has_labels { eat_label(edit input) } else { none }
    lead = input.text_since(start)
    parts.push(Part { lead, label, nodes: parse_nodes(edit input, nesting, edit links) })
    start = input.offset()
    if links.open.is_empty() and most == some(parts.size - links.inside.size) { break }
    if not input.eat("|") { break }
    if not links.open.is_empty() { links.undecided.push(parts.size) }
  }

  if links.inside.is_empty() or parts.size - links.inside.size < fewest { return parts }
  joined(parts, links.inside)
}

// Puts each part at one of these positions on the end of the part before it.
fn joined(take parts: List<Part>, positions: Set<Size>) -> List<Part> {
  var whole = List<Part>()
  for at, part in take parts {
    if positions.has(at) {
      edit nodes = whole[whole.size - 1].nodes
      nodes.push(:text(part.lead))
      nodes.append(part.nodes)
    } else {
      whole.push(part)
    }
  }

  whole
}

// Reads to the end of the text or, inside braces, to the next bar or their end.
fn parse_nodes(edit input: Scanner, nesting: Int, edit links: Links) -> List<Node> {
  var nodes = List<Node>()
  while not input.is_at_end() {
    start = input.offset()
    if nesting > 0 and is_at_part_end(input) { break }
    if input.eat("\{\{") {
      // allow(may-not-terminate): `parse_braces` stops at `max_nesting`.
      nodes.push(parse_braces(edit input, start, nesting + 1))
    } else if input.eat("<nowiki>") {
      // Expansion counts text by its size, so an empty piece could be repeated for nothing.
      text = input.eat_until_text("</nowiki>")
      if not text.is_empty() { nodes.push(:text(text)) }
      if not input.eat("</nowiki>") {
        fail SyntaxError { mistake: :unclosed_nowiki, offset: start }
      }
    } else {
      _ = input.next()
      _ = input.eat_until_one_of(special)
      text = input.text_since(start)
      if nesting > 0 { links.follow(text) }
      nodes.push(:text(text))
    }
  }

  nodes
}

fn is_at_part_end(take ahead: Scanner) -> Bool { ahead.eat("|") or ahead.eat("}}") }

// Reads what follows the two opening braces at `start`, through the closing ones.
fn parse_braces(edit input: Scanner, start: Size, nesting: Int) -> Node {
  if nesting > max_nesting { fail SyntaxError { mistake: :too_deep, offset: start } }
  (node, closing) = if input.eat("\{") {
    (parse_parameter(edit input, start, nesting), "}}}")
  } else if input.eat_token("#") {
    (parse_choice(edit input, start, nesting), "}}")
  } else {
    (parse_call(edit input, nesting), "}}")
  }

  if not input.eat(closing) {
    fail SyntaxError { mistake: :unclosed_braces, offset: start }
  }

  node
}

fn parse_parameter(edit input: Scanner, start: Size, nesting: Int) -> Node {
  name = parse_name(edit input)
  if not input.eat("|") { return :parameter(name, none) }
  var parts = parse_parts(edit input, nesting, most: 1)
  if parts.size > 1 {
    fail SyntaxError { mistake: :unclosed_braces, offset: start }
  }

  :parameter(name, take_first(edit parts))
}

fn parse_choice(edit input: Scanner, start: Size, nesting: Int) -> Node {
  malformed = SyntaxError { mistake: :bad_condition, offset: start }
  tests = if input.eat("if:") { 1 } else if input.eat("ifeq:") { 2 } else { fail malformed }
  var parts = parse_parts(edit input, nesting, fewest: tests + 1, most: tests + 2)
  if parts.size - tests is not 1 | 2 or input.eat("|") { fail malformed }
  first = take_first(edit parts)
  condition: Condition = if tests == 1 {
    :not_blank(first)
  } else {
    :equal(first, take_first(edit parts))
  }

  if_true = take_first(edit parts)
  if_false = if parts.is_empty() { List<Node>() } else { take_first(edit parts) }
  :choice(condition, if_true, if_false)
}

fn take_first(edit parts: List<Part>) -> List<Node> { parts.remove(0).nodes }

fn parse_call(edit input: Scanner, nesting: Int) -> Node {
  template = parse_name(edit input)
  if not input.eat("|") { return :call(template, []) }
  var arguments = List<Argument>(), position = 0
  for part in take parse_parts(edit input, nesting, has_labels: true) {
    Part { label, nodes, .. } = take part
    name = label else {
      position += 1
      "{position}"
    }

    arguments.push(Argument { name, value: nodes })
  }

  :call(template, arguments)
}

fn parse_name(edit input: Scanner) -> Name {
  offset = input.offset()
  Name.of(input.eat_until_one_of(name_end).trim())
    else fail SyntaxError { mistake: :bad_name, offset }
}

// Reads "name=" if that comes next.
fn eat_label(edit input: Scanner) -> Text? {
  var ahead = input
  label = ahead.eat_until_one_of(name_end).trim()
  if not (ahead.eat("=") and names.is_name(label)) { return none }
  input = ahead
  label
}

// Returns every template that these nodes may call, whichever way their conditions go.
pub fn calls_in(nodes: [Node]) -> List<Text> {
  var calls = Set<Text>()
  add_calls(edit calls, nodes)
  calls.keys()
}

fn add_calls(edit calls: Set<Text>, nodes: [Node]) {
  for node in nodes {
    match node {
      :text(_) | :parameter(_, none) => {}
      :parameter(_, some(default)) => add_calls(edit calls, default)
      :call(template, arguments) => {
        calls.add(template)
        for argument in arguments { add_calls(edit calls, argument.value) }
      }
      :choice(condition, if_true, if_false) => {
        match condition {
          :not_blank(test) => add_calls(edit calls, test)
          :equal(left, right) => {
            add_calls(edit calls, left)
            add_calls(edit calls, right)
          }
        }

        add_calls(edit calls, if_true)
        add_calls(edit calls, if_false)
      }
    }
  }
}
