// Finds the requests whose previews an edit to a template may alter. A request is related to the
// edit if some page may call both templates, directly or through others, before or after either
// edit. Neither need call the other, since a page may pass one's text to the other.
import server/store
import ./edit_request { EditRequest }
import ./source { Source }
import ./wiki { Wiki }

// This runs in the change that saves the edit, and nothing may hold up a revert. So where it would
// take more work than this, every request counts as related. Each byte of a call's name counts too.
const max_work = 300_000_000
const work_per_page = 400
const work_per_call = 10
const work_per_template = 800
const work_per_step = 100  // From one template to another.

data TooMuch {}

type Budget { left: Int }

fn Budget.spend(edit self, work: Int) {
  @left -= work
  if @left < 0 { fail TooMuch {} }
}

fn Budget.calls_any(edit self, source: Source, templates: Set<Text>) -> Bool {
  @spend(source.calls.sum(name => work_per_call + name.size))
  source.calls.any(name => templates.has(name))
}

// Returns these templates, and all that can be reached from them. Unlike the wiki's own searches,
// it stops when the budget is spent.
fn Budget.reach(edit self, start: [Text], next: fn(Str) -> List<Text>) -> Set<Text> {
  var found = Set.of(start), waiting = found.keys()
  while waiting.pop() is some(name) {
    neighbors = next(name)
    @spend(work_per_template + work_per_step * neighbors.size)
    for other in neighbors {
      if found.has(other) { continue }
      found.add(other)
      waiting.push(other)
    }
  }

  found
}

// An edit that has been saved. `old_calls` are those of the text that it replaced.
pub data Edit { template: Text, old_calls: List<Text> }

type Proposed = store.Table<Text, Source>

// Returns the ids of those of `requests` that are related to the edit.
pub fn ids(
  saved: Edit,
  wiki: Wiki,
  requests: [(Text, EditRequest)],
  proposed: Proposed,
  work: Int = max_work,
) -> List<Text> {
  claim every id in result {
    any listed in requests { listed.0 == id }
  }

  var budget = Budget { left: work }
  search(saved, wiki, requests, proposed, edit budget) catch TooMuch(_) {
    requests.map(((id, _)) => copy id)
  }
}

fn search(
  saved: Edit,
  wiki: Wiki,
  requests: [(Text, EditRequest)],
  proposed: Proposed,
  edit budget: Budget,
) -> List<Text> {
  claim if succeeds {
    every id in result {
      any listed in requests { listed.0 == id }
    }
  }

  // A page reaches a template before it meets any of its texts, so no edit changes its own callers.
  callers = budget.reach([saved.template], name => wiki.direct_callers_of(name))

  // Only a call of one of these can lead a page to a request's template.
  requested = requests.map(((_, request)) => copy request.template)
  leads = budget.reach(requested, name => wiki.direct_callers_of(name))
  used = leads.keys().filter(name => wiki.count_pages_calling(name) > 0)
  on_any_page = budget.reach(used, name => wiki.calls_of(name))

  var beside = called_beside(wiki, callers, leads, edit budget)
  if callers.any(name => wiki.count_pages_calling(name) > 0) { beside.extend(saved.old_calls) }
  on_same_page = budget.reach(beside.keys(), name => wiki.calls_of(name))

  var found = List<Text>()
  for (id, request) in requests {
    is_related = on_same_page.has(request.template)
      or (on_any_page.has(request.template)
        and would_call(wiki, id, request, proposed, callers, edit budget))
    if is_related { found.push(id) }
  }

  found
}

// Returns those of `wanted` that some page calls along with one of `callers`.
fn called_beside(
  wiki: Wiki,
  callers: Set<Text>,
  wanted: Set<Text>,
  edit budget: Budget,
) -> Set<Text> {
  // The index lists a page once for each of its calls, so it may be longer than the table.
  listed = callers.keys().sum(name => wiki.count_pages_calling(name))
  budget.spend(work_per_page * min(listed, wiki.pages.size()))
  titles = if listed < wiki.pages.size() {
    callers.keys().flat_map(name => wiki.pages.all_with_key(it => it.calls, name).keys())
  } else {
    wiki.pages.all().keys()
  }

  var found = Set<Text>()
  for title in titles {
    _ = wiki.pages.read(title, page => {
      if not budget.calls_any(page.source, callers) { return }
      for name in page.source.calls {
        if wanted.has(name) { found.add(name) }
      }
    })
  }

  found
}

// Whether the request's proposed text calls one of these, or either text that a revert compares.
fn would_call(
  wiki: Wiki,
  id: Str,
  request: EditRequest,
  proposed: Proposed,
  templates: Set<Text>,
  edit budget: Budget,
) -> Bool {
  restored = request.reverted_to else {
    return proposed.read(id, source => budget.calls_any(source, templates))
      else panic("a proposal has a text")
  }

  for revision in [restored, request.base else panic("a revert has a base")] {
    source = wiki.source_at(request.template, revision) else continue
    if budget.calls_any(source, templates) { return true }
  }

  false
}
