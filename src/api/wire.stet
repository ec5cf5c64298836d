// The parts of requests and replies that several routes share.
import error
import json { Json }
import server/http { WithSlashes }
import ../expansion { Content }
import ../names { Name }
import ../source { Source, SourceText }

pub fn name_in(segment: WithSlashes) -> Name { name_of(segment.text) }

pub fn name_of(text: Str) -> Name {
  Name.of(text) else fail error.bad_request("that isn't a valid name", code: "bad_name")
}

pub fn source_of(text: SourceText) -> Source {
  Source(text) catch e {
    fail error.bad_request("at byte {e.offset}, {e.mistake.description}", code: "bad_markup")
  }
}

pub type Fault = template_loop | too_large

// It has either `text` or `error`.
pub data ContentView is Json { text: Text? = none, error: Fault? = none, loops: List<Text>? = none }

pub fn view_of(take content: Content) -> ContentView {
  match take content {
    :text(text) => ContentView { text }
    :loops(loops) => ContentView { error: :template_loop, loops }
    :too_large => ContentView { error: :too_large }
  }
}

pub type Limit = Int where 1 <= it <= 200

// `from` is the `next` of the previous reply.
pub data Paging is http.Query { from: Text = "", limit: Limit = 50 }
pub data Listing<T> { items: List<T>, next: Text? }

pub Listing<T: Json> is Json
