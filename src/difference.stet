// Compares one page's expansions before and after an edit.
import diff
import json { Json }
import scan
import sha256
import ./expansion { Content, Expansion }
import ./group { GroupId }
import ./patterns { Pattern, PatternId }
import ./words

// The kinds of difference that pages are grouped by, in the order that groups are listed in.
pub table Kind  | blocks_approval: Bool {
  new_loop      | true
  too_large     | true
  repaired      | false  // It had a loop that's now gone, or it was too large.
  blanked       | false
  unresolved    | false  // It shows more missing templates or parameters.
  spacing       | false
  added         | false
  removed       | false
  replaced      | false

  // It's too large both ways, so it isn't affected, but the edit may have given it a loop.
  possible_loop | true
}

// A preview may cover many long pages, so it keeps only a digest of what changes in each, and
// where.
pub data Difference { kind: Kind, pattern: PatternId, digest: [u8; 32] }

pub fn Difference.group(self) -> GroupId { GroupId { kind: @kind, pattern: @pattern } }

// A run of whole lines that changed. `line` is where it starts in the old text, counting from 1.
pub data Hunk is Json { line: Int, removed: Text = "", added: Text = "" }

// `page` is the page's own text, which both were expanded from.
pub fn between(page: Str, before: Expansion, after: Expansion, pattern: Pattern) -> Difference? {
  claim (result is none) == (before.content == after.content)

  // A loop that the page didn't have always blocks approval, and a page that expands never does.
  claim if after.content is :loops(loops) {
    every path in loops {
      (before.content is :loops(known) and known.has(path)) or result?.kind == some(Kind.new_loop)
    }
  }

  claim if after.content is :text(_) and result is some(found) { not found.kind.blocks_approval }

  if before.content == after.content { return none }
  digest = digest_of(page, before.content, after.content)
  Difference { kind: kind_of(before, after), pattern: pattern.id(), digest }
}

// Such a page has no changed lines.
pub const possible_loop = Difference {
  kind: :possible_loop,
  pattern: patterns.empty_id,
  digest: [0; 32],
}

fn kind_of(before: Expansion, after: Expansion) -> Kind {
  match after.content {
    :too_large => :too_large
    :loops(loops) => if before.content is :loops(known) and Set.of(known).has_all(Set.of(loops)) {
      :repaired
    } else {
      :new_loop
    }
    :text(new_text) => {
      :text(old_text) = before.content else return :repaired
      if new_text.is_blank() and not old_text.is_blank() { return :blanked }
      if after.marks > before.marks { return :unresolved }
      kind_by_words(old_text, new_text)
    }
  }
}

fn kind_by_words(before: Str, after: Str) -> Kind {
  claim not result.blocks_approval

  match (has_words_of(after, before), has_words_of(before, after)) {
    (true, true) => :spacing
    (true, false) => :added
    (false, true) => :removed
    (false, false) => :replaced
  }
}

// Returns whether `whole` has all the words of `part`, in the same order.
fn has_words_of(whole: Str, part: Str) -> Bool {
  var whole_left = scan.new(whole), part_left = scan.new(part)
  while words.next(edit part_left) is some(wanted) {
    loop {
      word = words.next(edit whole_left) else return false
      if word == wanted { break }
    }
  }

  true
}

// A hunk, placed by its anchor: the first line that it removes or, if it only adds, the line above.
// `occurrence` tells equal lines apart. A line number would change with most edits further up.
data AnchoredHunk is Json { anchor: Text, occurrence: Int, removed: Text, added: Text }

// A page is digested as if a line had been written below it, so that writing one alters nothing. A
// line break alone wouldn't do, since a diff places a repeated line differently at a text's end.
fn digest_of(page: Str, before: Content, after: Content) -> [u8; 32] {
  ending = if page.ends_with("\n") { "(end of page)\n" } else { "\n(end of page)\n" }
  old_text = shown(before) + ending
  lines = old_text.split('\n').list()
  var anchored = List<AnchoredHunk>(), occurrences = Map<Text, Int>(), counted = 0
  for Hunk { line, removed, added } in hunks(before, after, ending) {
    anchor_line = if removed.is_empty() { line - 1 } else { line }
    for text in lines[counted..anchor_line] { occurrences.increment(text) }
    counted = anchor_line

    // Lines that are added at the very top have no anchor.
    anchor = if anchor_line == 0 { "" } else { lines[anchor_line - 1] }
    occurrence = occurrences.get(anchor) else 0
    anchored.push(AnchoredHunk { anchor, occurrence, removed, added })
  }

  sha256.sha256(json.encode(anchored))
}

// Comparing lines can take a microsecond for each, and a page may expand to a million of them.
const max_compared_lines = 40_000

pub fn count_lines(before: Content, after: Content) -> Int {
  shown(before).count("\n") + shown(after).count("\n")
}

// Returns the lines that change, which is what a reviewer is shown of a page. Both texts are
// compared with `ending` added.
pub fn hunks(before: Content, after: Content, ending: Str = "") -> List<Hunk> {
  old_text = shown(before) + ending
  new_text = shown(after) + ending
  if count_lines(before, after) > max_compared_lines {
    return if before == after { [] } else { [Hunk { line: 1, removed: old_text, added: new_text }] }
  }

  rows = diff.lines(old_text, new_text, 0)
  rows.split_where(row => row.kind is :same | :collapsed).filter_map(changed => {
    var hunk = Hunk { line: (try changed.first()).old_line }
    for row in changed {
      edit side = if row.kind is :removed { hunk.removed } else { hunk.added }
      side.add(line_of(row))
    }

    hunk
  })
}

fn line_of(row: diff.Row) -> Str { row.text.utf8() else panic("a line of a text is UTF-8") }

fn shown(content: Content) -> Text {
  match content {
    :text(text) => text
    :loops(loops) => loops.map(path => "Template loop: {path}\n").join("")
    :too_large => "Too large to expand\n"
  }
}
