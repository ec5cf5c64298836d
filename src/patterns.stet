// Finds the words that a page loses and gains by an edit.
import json { Json }
import scan
import sha256
import ./expansion { Content }
import ./words

// It stands for every word that's in neither template text. No real word has this spelling.
const other = "(other)"

// Each list has `other` first, and then words in byte order, so equal sets make equal lists.
pub data Pattern is Json { lost: List<Text> = [], gained: List<Text> = [] }

pub type PatternId = [u8; 32]

pub fn Pattern.id(self) -> PatternId { sha256.sha256(json.encode(self)) }

pub const empty_id = Pattern {}.id()

// The words of two template texts, as written. None means that the template doesn't exist.
pub fn vocabulary_of(before: Text?, after: Text?) -> Set<Text> {
  (old_text, new_text) = (before else "", after else "")
  var vocabulary = Set<Text>()
  for text in [old_text[..], without_common_ends(old_text, new_text).1] {
    var input = scan.new(text)
    while words.next(edit input) is some(word) { vocabulary.add(word) }
  }

  vocabulary
}

pub fn between(before: Content, after: Content, vocabulary: Set<Text>) -> Pattern {
  :text(old_text) = before else return Pattern {}
  :text(new_text) = after else return Pattern {}
  (old_part, new_part) = without_common_ends(old_text, new_text)
  gains = gains_by_word(old_part, new_part)
  Pattern {
    lost: listed(gains, vocabulary, gain => gain < 0),
    gained: listed(gains, vocabulary, gain => gain > 0),
  }
}

// It cuts only at spaces, so that every word stays whole.
fn without_common_ends(before: Str, after: Str) -> (Str, Str) {
  start = before.common_prefix(after).find_last(' ') else 0
  suffix = before[start..].common_suffix(after[start..])
  end = suffix.size - suffix.find_or_end(' ')
  (before[start..before.size - end], after[start..after.size - end])
}

// How many more of each word `after` has. A line that's in both texts isn't read.
fn gains_by_word(before: Str, after: Str) -> Map<Str, Int> {
  var by_line = Map<Str, Int>(), by_word = Map<Str, Int>()
  for line in before.split('\n') { by_line.get_or_insert(line, 0) -= 1 }
  for line in after.split('\n') { by_line.get_or_insert(line, 0) += 1 }
  for line, gain in by_line {
    if gain == 0 { continue }
    var input = scan.new(line)
    while words.next(edit input) is some(word) { by_word.get_or_insert(word, 0) += gain }
  }

  by_word
}

fn listed(gains: Map<Str, Int>, vocabulary: Set<Text>, is_wanted: fn(Int) -> Bool) -> List<Text> {
  var named = List<Text>(), has_other = false
  for word, gain in gains {
    if not is_wanted(gain) { continue }
    if vocabulary.has(word) { named.push(word) } else { has_other = true }
  }

  named.sort()
  if has_other { named.insert(0, other) }
  named
}
