// Parses the text of pages and templates. The syntax is a small part of MediaWiki's, except that
// malformed markup is refused, and a call always names its template outright. So the templates that
// a text may call are known without expanding it.
import scan { Scanner }
import ./names { Name }

pub type Node =
  | text(Text)
  | parameter(name: Name, default: List<Node>?)
  | call(template: Name, arguments: List<Argument>)
  | choice(condition: Condition, if_true: List<Node>, if_false: List<Node>)

// Arguments without a name are called "1", "2" and so on.
pub data Argument { name: Text, value: List<Node> }

pub type Condition = not_blank(List<Node>) | equal(List<Node>, List<Node>)

pub table Mistake | description: Literal {
  bad_name        | "a name isn't valid"
  unclosed_braces | "these braces aren't closed"
  unclosed_nowiki | "this nowiki tag isn't closed"
  bad_condition   | "a condition is #if with one test or #ifeq with two, and then one or two branches"
  too_deep        | "the braces are nested too deeply"
}

pub data SyntaxError { mistake: Mistake, offset: Size }

const max_nesting = 40

const special = ascii_set("\{}|<")
const name_end = ascii_set("\{}|=")

pub fn parse(text: Str) -> List<Node> {
  var input = scan.new(text)
  parse_nodes(edit input, 0)
}

// Reads to the end of the text or, inside braces, to the end of the current part.
fn parse_nodes(edit input: Scanner, nesting: Int) -> List<Node> {
  var nodes = List<Node>()
  while not input.is_at_end() {
    start = input.offset()
    if nesting > 0 and is_at_part_end(input) { break }
    if input.eat("\{\{") {
      // allow(may-not-terminate): `parse_braces` stops at `max_nesting`.
      nodes.push(parse_braces(edit input, start, nesting + 1))
    } else if input.eat("<nowiki>") {
      nodes.push(:text(input.eat_until_text("</nowiki>")))
      if not input.eat("</nowiki>") {
        fail SyntaxError { mistake: :unclosed_nowiki, offset: start }
      }
    } else {
      _ = input.next()
      _ = input.eat_until_one_of(special)
      nodes.push(:text(input.text_since(start)))
    }
  }

  nodes
}

fn is_at_part_end(take ahead: Scanner) -> Bool { ahead.eat("|") or ahead.eat("}}") }

// Reads what follows the two opening braces at `start`, through the closing ones.
fn parse_braces(edit input: Scanner, start: Size, nesting: Int) -> Node {
  if nesting > max_nesting { fail SyntaxError { mistake: :too_deep, offset: start } }
  (node, closing) = if input.eat("\{") {
    (parse_parameter(edit input, nesting), "}}}")
  } else if input.eat_token("#") {
    (parse_choice(edit input, start, nesting), "}}")
  } else {
    (parse_call(edit input, nesting), "}}")
  }

  if not input.eat(closing) {
    fail SyntaxError { mistake: :unclosed_braces, offset: start }
  }

  node
}

fn parse_parameter(edit input: Scanner, nesting: Int) -> Node {
  name = parse_name(edit input)
  :parameter(name, if input.eat("|") { parse_nodes(edit input, nesting) } else { none })
}

fn parse_choice(edit input: Scanner, start: Size, nesting: Int) -> Node {
  malformed = SyntaxError { mistake: :bad_condition, offset: start }
  condition: Condition = if input.eat("if:") {
    :not_blank(parse_nodes(edit input, nesting))
  } else if input.eat("ifeq:") {
    left = parse_nodes(edit input, nesting)
    if not input.eat("|") { fail malformed }
    :equal(left, parse_nodes(edit input, nesting))
  } else {
    fail malformed
  }

  if not input.eat("|") { fail malformed }
  if_true = parse_nodes(edit input, nesting)
  if_false = if input.eat("|") { parse_nodes(edit input, nesting) } else { List<Node>() }
  if input.eat("|") { fail malformed }
  :choice(condition, if_true, if_false)
}

fn parse_call(edit input: Scanner, nesting: Int) -> Node {
  template = parse_name(edit input)
  var arguments = List<Argument>(), position = 0
  while input.eat("|") {
    name = eat_label(edit input) else {
      position += 1
      "{position}"
    }

    arguments.push(Argument { name, value: parse_nodes(edit input, nesting) })
  }

  :call(template, arguments)
}

fn parse_name(edit input: Scanner) -> Name {
  offset = input.offset()
  Name.of(input.eat_until_one_of(name_end).trim())
    else fail SyntaxError { mistake: :bad_name, offset }
}

// Reads "name=" if that comes next.
fn eat_label(edit input: Scanner) -> Text? {
  var ahead = input
  label = ahead.eat_until_one_of(name_end).trim()
  if not (ahead.eat("=") and names.is_name(label)) { return none }
  input = ahead
  label
}

// Returns every template that these nodes may call, whichever way their conditions go.
pub fn calls_in(nodes: [Node]) -> List<Text> {
  var calls = Set<Text>()
  add_calls(edit calls, nodes)
  calls.keys()
}

fn add_calls(edit calls: Set<Text>, nodes: [Node]) {
  for node in nodes {
    match node {
      :text(_) | :parameter(_, none) => {}
      :parameter(_, some(default)) => add_calls(edit calls, default)
      :call(template, arguments) => {
        calls.add(template)
        for argument in arguments { add_calls(edit calls, argument.value) }
      }
      :choice(condition, if_true, if_false) => {
        match condition {
          :not_blank(test) => add_calls(edit calls, test)
          :equal(left, right) => {
            add_calls(edit calls, left)
            add_calls(edit calls, right)
          }
        }

        add_calls(edit calls, if_true)
        add_calls(edit calls, if_false)
      }
    }
  }
}
