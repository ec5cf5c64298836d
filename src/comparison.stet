// Compares a page under the two texts of a request's template.
import ./difference { Difference, Kind }
import ./edit_request { EditRequest }
import ./expansion { Content }
import ./patterns { Pattern }
import ./preview_spec
import ./source { Source }
import ./state { State }
import ./wiki { Wiki }

// What comparing a line costs, in the units of `expansion.expand`.
const work_per_line = 20

// A template before and after an edit. None means that it doesn't exist.
pub data TemplateTexts { template: Text, before: Text?, after: Text?, calls_after: List<Text> }

pub fn texts_for(state: State, id: Str, request: EditRequest) -> TemplateTexts {
  claim result == preview_spec.texts_of(state.wiki, request, state.proposed.row(id))

  base = request.base else state.wiki.revision_of(request.template)
  after = state.new_source(id, request)
  TemplateTexts {
    template: request.template,
    before: state.wiki.source_at(request.template, base)?.text,
    after: after?.text,
    calls_after: after?.calls else [],
  }
}

// Making one reads both texts, so use it for many pages.
pub type Comparison { texts: read TemplateTexts, vocabulary: Set<Text> }

pub fn Comparison.new(texts: TemplateTexts) -> Comparison {
  Comparison { texts, vocabulary: patterns.vocabulary_of(texts.before, texts.after) }
}

// `found` is none for a page that's in no group. `work` is what comparing it cost.
pub data ComparedPage {
  before: Content,
  after: Content,
  found: Difference?,
  pattern: Pattern,
  work: Int,
}

pub fn Comparison.compare(self, wiki: Wiki, page: Source) -> ComparedPage {
  // A page that changes is in a group, and one that doesn't is at most a possible loop.
  claim (result.before == result.after)
    == (result.found is none or result.found?.kind == some(Kind.possible_loop))

  // A loop that the page didn't have always blocks approval.
  claim if result.after is :loops(loops) {
    every path in loops {
      (result.before is :loops(known) and known.has(path))
        or result.found?.kind == some(Kind.new_loop)
    }
  }

  var work = 0
  before = wiki.expand_with(page, @texts.template, @texts.before, edit work)
  after = wiki.expand_with(page, @texts.template, @texts.after, edit work)
  work += work_per_line * difference.count_lines(before.content, after.content)
  pattern = patterns.between(before.content, after.content, @vocabulary)

  // If expansion gave up on this page both ways, it can't have seen a new loop.
  is_unsearched = before.content is :too_large and after.content is :too_large
  found = if is_unsearched
      and wiki.may_loop_with(page, @texts.template, @texts.calls_after, edit work) {
    some(difference.possible_loop)
  } else {
    difference.between(page.text, before, after, pattern)
  }

  ComparedPage { before: take before.content, after: take after.content, found, pattern, work }
}
