// Finds the words that a page loses and gains by an edit.
import json { Json }
import scan
import sha256
import ./expansion { Expanded }
import ./words

// It stands for every word that's in neither template text. No real word has this spelling.
const other = "(other)"

// Each list has `other` first, and then words in byte order, so equal sets make equal lists.
pub data Pattern is Json { lost: List<Text> = [], gained: List<Text> = [] }

pub type PatternId = [u8; 32]

pub fn Pattern.id(self) -> PatternId { sha256.sha256(json.encode(self)) }

pub const empty_id = Pattern {}.id()

// The words of two template texts, as written. None means that the template doesn't exist.
pub fn vocabulary_of(before: Text?, after: Text?) -> Set<Text> {
  var vocabulary = Set<Text>()
  if before is some(text) { add_words(edit vocabulary, text) }
  if after is some(text) { add_words(edit vocabulary, text) }
  vocabulary
}

fn add_words(edit vocabulary: Set<Text>, text: Str) {
  var input = scan.new(text)
  while words.next(edit input) is some(word) { vocabulary.add(word) }
}

pub fn between(before: Expanded, after: Expanded, vocabulary: Set<Text>) -> Pattern {
  :text(old_text) = before else return Pattern {}
  :text(new_text) = after else return Pattern {}
  gains = gains_by_word(old_text, new_text)
  Pattern {
    lost: listed(gains, vocabulary, gain => gain < 0),
    gained: listed(gains, vocabulary, gain => gain > 0),
  }
}

// How many more of each word `after` has. Most lines are in both texts, so their words aren't read.
fn gains_by_word(before: Str, after: Str) -> Map<Text, Int> {
  var by_line = Map<Text, Int>(), by_word = Map<Text, Int>()
  for line in before.split('\n') { by_line.get_or_insert(line, 0) -= 1 }
  for line in after.split('\n') { by_line.get_or_insert(line, 0) += 1 }
  for line, gain in by_line {
    if gain == 0 { continue }
    var input = scan.new(line)
    while words.next(edit input) is some(word) { by_word.get_or_insert(word, 0) += gain }
  }

  by_word
}

fn listed(gains: Map<Text, Int>, vocabulary: Set<Text>, is_wanted: fn(Int) -> Bool) -> List<Text> {
  var named = List<Text>(), has_other = false
  for word, gain in gains {
    if not is_wanted(gain) { continue }
    if vocabulary.has(word) { named.push(word) } else { has_other = true }
  }

  named.sort()
  if has_other { named.insert(0, other) }
  named
}
