// Finds the requests whose previews an edit to a template may alter.
//
// A request is related to the edit if some page may call both templates, directly or through
// others, before or after either edit. Neither need call the other, since a page may pass one's
// text to the other.
//
// Take such a page, and a chain of calls from it to each template. A chain ends where it first
// meets its template, so it doesn't use that one's text. It may pass through the other template,
// which is the only place where it can use a text that the wiki doesn't have now. So there are just
// three ways to be related:
//
// 1. Both chains use only present texts. A page reaches both templates now.
// 2. The chain to the request's template uses the text that the edit replaced. A page reaches the
//    edited template now, and a call in that text reaches the request's.
// 3. The chain to the edited template uses a text that the request compares. A page reaches the
//    request's template now, and a call in that text reaches the edited one.
//
// To "reach" a template is to be it, or to call it directly or through others, by present texts.
import server/store
import ./edit_request { EditRequest }
import ./source { Source }
import ./wiki { Wiki }

// The search runs in the change that saves the edit, and nothing may hold up a revert. So where it
// would cost more than this, every request counts as related. The unit is the cost of reading one
// byte of a call's name, which is roughly a nanosecond.
const max_cost = 300_000_000
const cost_per_page = 400
const cost_per_call = 10  // In a page or a request's text, besides the bytes of its name.
const cost_per_template = 800
const cost_per_edge = 100  // From a template to one that it calls, or that calls it.

// An edit that has been saved. `old_calls` are those of the text that it replaced.
pub data Edit { template: Text, old_calls: List<Text> }

type Proposed = store.Table<Text, Source>

// Returns the ids of those of `requests` that are related to the edit.
pub fn ids(
  saved: Edit,
  wiki: Wiki,
  requests: [(Text, EditRequest)],
  proposed: Proposed,
  limit: Int = max_cost,
) -> List<Text> {
  claim every id in result {
    any listed in requests { listed.0 == id }
  }

  var search = Search { wiki, budget: limit }
  search.related(saved, requests, proposed) catch OverBudget(_) {
    requests.map(((id, _)) => copy id)
  }
}

// It reads the wiki as it is now, and fails once it has spent its budget.
type Search { wiki: read Wiki, budget: Int }

data OverBudget {}

fn Search.related(
  edit self,
  saved: Edit,
  requests: [(Text, EditRequest)],
  proposed: Proposed,
) -> List<Text> {
  claim if succeeds {
    every id in result {
      any listed in requests { listed.0 == id }
    }
  }

  reach_edited = @reaching([saved.template])
  reach_requested = @reaching(requests.map(((_, request)) => copy request.template))

  // Ways 1 and 2 both end by following calls down to the request's template, so they share a walk.
  var starts = @called_on_one_page(reach_requested, along_with: reach_edited)
  if reach_edited.any(name => @is_called_by_a_page(name)) { starts.extend(saved.old_calls) }
  met_with_edited = @reached_from(starts.keys())

  // Way 3 needs a page that reaches the request's template.
  in_use = @reached_from(reach_requested.keys().filter(name => @is_called_by_a_page(name)))

  var found = List<Text>()
  for (id, request) in requests {
    is_related = met_with_edited.has(request.template)
      or (in_use.has(request.template) and @request_calls_any(id, request, proposed, reach_edited))
    if is_related { found.push(id) }
  }

  found
}

// Returns the templates that reach one of these.
fn Search.reaching(edit self, templates: [Text]) -> Set<Text> {
  @walk(templates, (wiki, name) => wiki.direct_callers_of(name))
}

// Returns the templates that one of these reaches.
fn Search.reached_from(edit self, templates: [Text]) -> Set<Text> {
  @walk(templates, (wiki, name) => wiki.calls_of(name))
}

// Unlike the wiki's own walks, it stops when the budget is spent.
fn Search.walk(edit self, start: [Text], next: fn(Wiki, Str) -> List<Text>) -> Set<Text> {
  var found = Set.of(start), waiting = found.keys()
  while waiting.pop() is some(name) {
    neighbors = next(@wiki, name)
    @spend(cost_per_template + cost_per_edge * neighbors.size)
    for other in neighbors {
      if found.has(other) { continue }
      found.add(other)
      waiting.push(other)
    }
  }

  found
}

fn Search.is_called_by_a_page(self, template: Str) -> Bool {
  @wiki.count_pages_calling(template) > 0
}

// Returns those of `wanted` that a page calls in its own text, if that also calls one of the
// others. A single call may be in both sets.
fn Search.called_on_one_page(edit self, wanted: Set<Text>, along_with: Set<Text>) -> Set<Text> {
  wiki = @wiki

  // The index lists a page once for each of its calls, so it may be longer than the table.
  listed = along_with.keys().sum(name => wiki.count_pages_calling(name))
  @spend(cost_per_page * min(listed, wiki.pages.size()))
  titles = if listed < wiki.pages.size() {
    along_with.keys().flat_map(name => wiki.pages.all_with_key(it => it.calls, name).keys())
  } else {
    wiki.pages.all().keys()
  }

  var found = Set<Text>()
  for title in titles {
    _ = wiki.pages.read(title, page => {
      if not @calls_any(page.source, along_with) { return }
      for name in page.source.calls {
        if wanted.has(name) { found.add(name) }
      }
    })
  }

  found
}

// Whether the request's proposed text calls one of these, or either text that a revert compares.
fn Search.request_calls_any(
  edit self,
  id: Str,
  request: EditRequest,
  proposed: Proposed,
  templates: Set<Text>,
) -> Bool {
  restored = request.reverted_to else {
    return proposed.read(id, source => @calls_any(source, templates))
      else panic("a proposal has a text")
  }

  for revision in [restored, request.base else panic("a revert has a base")] {
    source = @wiki.source_at(request.template, revision) else continue
    if @calls_any(source, templates) { return true }
  }

  false
}

fn Search.calls_any(edit self, source: Source, templates: Set<Text>) -> Bool {
  @spend(source.calls.sum(name => cost_per_call + name.size))
  source.calls.any(name => templates.has(name))
}

fn Search.spend(edit self, cost: Int) {
  @budget -= cost
  if @budget < 0 { fail OverBudget {} }
}
