// Markup that's known to parse, which is the only kind that's stored.
import server/store
import ./markup

pub type SourceText = Text where it.size <= 200_000

pub type Source { pub readonly text: SourceText, pub readonly calls: List<Text> }
pub Source is store.Row

pub fn Source.new(take text: SourceText) -> Source {
  calls = markup.calls_in(markup.parse(text))
  Source { text, calls }
}
