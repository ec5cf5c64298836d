// The encyclopedia's content: its pages, its templates and their history, and what depends on what.
import graph
import server/store
import ./expansion { Content, Expansion }
import ./names { Name }
import ./source { Source }

// `revision` counts the saves of all pages together, so a later save has a higher one.
pub data Page { source: Source, revision: Int, editor: Text }

// A template's revisions count from 1, and 0 stands for the time before it was created. `source` is
// none once it has been reverted to that.
pub data Template { source: Source?, revision: Int }

// `request` is the id of the edit request or the revert that made it.
pub data Revision { source: Source?, request: Text, at: Moment }

pub data PageIndexes {
  revision: store.Index<Int>,
  editor: store.Index<Text>,
  calls: store.Index<Text>,
}

pub data TemplateIndexes { calls: store.Index<Text> }

// What a page and each template that it calls count for in a quota, besides the page's text.
const page_overhead = 1_000
const call_overhead = 64

// What following one call costs, in the units of `expansion.expand`.
const work_per_call = 20

pub PageIndexes is store.Indexes<Text, Page> {
  fn add_keys(edit self, _title: Text, page: Page) {
    @revision.add_unique(page.revision)
    overhead = page_overhead + call_overhead * page.source.calls.size
    @editor.add_amount(page.editor, page.source.text.size + overhead)
    add_all(edit @calls, page.source.calls)
  }
}

// With this loop in `add_keys` itself, a proof would know nothing of the other indexes.
fn add_all(edit index: store.Index<Text>, keys: [Text]) {
  claim every key: Text { index.has(key) == ((old index).has(key) or keys.has(key)) }

  for key in keys { index.add(key) }
}

pub TemplateIndexes is store.Indexes<Text, Template> {
  fn add_keys(edit self, _name: Text, template: Template) {
    claim every name: Text {
      @calls.has(name)
        == ((old @calls).has(name) or (template.source is some(source) and source.calls.has(name)))
    }

    if template.source is some(source) {
      for called in source.calls { @calls.add(called) }
    }
  }
}

pub type Wiki {
  pub readonly pages: store.Table<Text, Page, store.InMemory, PageIndexes> = store.Table(),
  pub readonly templates: store.Table<Text, Template, store.InMemory, TemplateIndexes> =
    store.Table(),
  pub readonly history: store.Table<(Text, Int), Revision> = store.Table(),
  pub readonly last_page_revision: Int = 0,
}

pub Wiki is store.Tables { may edit }

pub fn Wiki.new() -> Wiki { Wiki {} }

// Returns the page's new revision.
pub fn Wiki.save_page(edit self, title: Name, take source: Source, editor: Str) -> Int {
  @last_page_revision += 1
  @pages.put(title, Page { source, revision: @last_page_revision, editor })
  @last_page_revision
}

// The page keeps its revision, and so its place in every scan.
pub fn Wiki.move_page(edit self, from: Str, to: Name) {
  proved require @pages.has(from) and not @pages.has(to)

  page = @pages.get(from) else panic("it's required")
  @pages.remove(from)
  @pages.insert(to, page)
}

// Returns the title that this page has in `other`, if each wiki has only its own title for it. A
// page is known by its revision.
pub fn Wiki.moved_title(self, title: Str, other: Wiki) -> Text? {
  claim if result is some(to) {
    is_moved(self, other, title, to)
  } else {
    every to: Text { not is_moved(self, other, title, to) }
  }

  if other.pages.has(title) { return none }
  revision = try @pages.read(title, page => page.revision)
  other.pages.all_with_key(it => it.revision, revision).keys().first_where(to => not @pages.has(to))
}

pub spec fn is_moved(before: Wiki, after: Wiki, from: Text, to: Text) -> Bool {
  before.pages.row(from) is some(page)
    and after.pages.row(to)?.revision == some(page.revision)
    and before.pages.row(to) is none
    and after.pages.row(from) is none
}

pub spec fn Wiki.page_revision(self, title: Text) -> Int { @pages.row(title)?.revision else 0 }

// Returns the titles of the first `limit` pages that were saved after this revision, oldest first.
pub fn Wiki.saved_after(self, revision: Int, limit: Int) -> List<Text> {
  claim every title in result { @pages.row(title) is some(page) and page.revision > revision }
  claim every j in 0..result.size {
    every i in 0..j { @page_revision(result[i]) <= @page_revision(result[j]) }
  }

  claim every title: Text {
    if @pages.row(title) is some(page) and page.revision > revision and not result.has(title) {
      result.size >= limit and every listed in result { @page_revision(listed) <= page.revision }
    }
  }

  @pages.all_by(it => it.revision).after(revision).limit(limit).keys()
}

// The size of the pages that this member was the last to save.
pub fn Wiki.bytes_saved_by(self, editor: Str) -> Int { @pages.sum_by(it => it.editor, editor) }

pub fn Wiki.save_template(edit self, name: Name, take new: Revision) {
  revision = @revision_of(name) + 1
  @templates.put(name, Template { source: new.source, revision })
  @history.insert((name, revision), new)
}

pub fn Wiki.revision_of(self, template: Str) -> Int { @templates.get(template)?.revision else 0 }

pub fn Wiki.text_of(self, template: Str) -> Text? {
  try @templates.read(template, stored => stored.source?.text)
}

// Returns none if the template didn't exist at that revision.
pub fn Wiki.source_at(self, template: Str, revision: Int) -> Source? {
  claim result == if revision == 0 { none } else { @history.row((template, revision))?.source }

  if revision == 0 { return none }
  (@history.get((template, revision)) else panic("a template's history has no gaps")).source
}

// Whether the template's text is the one that it had at this revision.
pub fn Wiki.has_text_of(self, template: Str, revision: Int) -> Bool {
  claim result == {
    then = if revision == 0 { none } else { @history.row((template, revision))?.source }
    latest = @templates.row(template)
    revision == (latest?.revision else 0) or then?.text == latest?.source?.text
  }

  revision == @revision_of(template) or @source_at(template, revision)?.text == @text_of(template)
}

pub fn Wiki.expand(self, page: Source) -> Content {
  var work = 0
  expansion.expand(page.text, name => @text_of(name), edit work).content
}

// Expands a page as if `template` had this text, or didn't exist. Adds what it cost to `work`.
pub fn Wiki.expand_with(
  self,
  page: Source,
  template: Str,
  text: Text?,
  edit work: Int,
) -> Expansion {
  expansion.expand(
    page.text,
    name => if name == template { text } else { @text_of(name) },
    edit work,
  )
}

// Whether giving `template` a text with these calls could make the page loop, whichever way its
// conditions go. The loop needn't pass through `template`, whose text may only decide a condition.
// This expands nothing, so it also covers a page that's too large. Adds what it cost to `work`.
pub fn Wiki.may_loop_with(
  self,
  page: Source,
  template: Str,
  calls: List<Text>,
  edit work: Int,
) -> Bool {
  reached = reachable(page.calls, name => if name == template { calls } else { @calls_of(name) })
  var edges = List<(Text, Text)>()
  for name in reached {
    for called in if name == template { calls } else { @calls_of(name) } {
      edges.push((name, called))
    }
  }

  work += work_per_call * edges.size
  reached.has(template) and graph.dependency_order(reached.keys(), edges) is :cycle(_)
}

pub fn Wiki.calls_of(self, template: Str) -> List<Text> {
  @templates.read(template, stored => copy stored.source?.calls else []) else []
}

// Returns these templates, and all that they may call, directly or through others.
pub fn Wiki.called_by(self, templates: [Text]) -> Set<Text> {
  claim every name in templates { result.has(name) }
  claim every name in result {
    if @templates.row(name) is some(Template { source: some(source), .. }) {
      every called in source.calls { result.has(called) }
    }
  }

  reachable(templates, name => @calls_of(name))
}

// Returns this template, and all that may call it, directly or through others.
pub fn Wiki.callers_of(self, template: Text) -> Set<Text> {
  claim result.has(template)
  claim every name in result {
    every caller in @direct_callers_of(name) { result.has(caller) }
  }

  reachable([template], name => @direct_callers_of(name))
}

pub fn Wiki.direct_callers_of(self, template: Str) -> List<Text> {
  claim every name: Text {
    if @templates.row(name) is some(Template { source: some(source), .. }) {
      result.has(name) == source.calls.has(template)
    }
  }

  @templates.all_with_key(it => it.calls, template).keys()
}

// How many pages have a call of this template in their own text.
pub fn Wiki.count_pages_calling(self, template: Str) -> Int {
  @pages.count_by(it => it.calls, template)
}

fn reachable(start: [Text], neighbors: fn(Str) -> List<Text>) -> Set<Text> {
  claim every name in start { result.has(name) }
  claim every name in result {
    every next in neighbors(name) { result.has(next) }
  }

  var found = Set.of(start), waiting = found.keys()
  while waiting.pop() is some(name) {
    invariant every first in start { found.has(first) }
    invariant every seen in found {
      waiting.has(seen) or every next in neighbors(seen) { found.has(next) }
    }

    called = neighbors(name)
    for done, next in called {
      invariant every first in start { found.has(first) }
      invariant every i in 0..done { found.has(called[i]) }
      invariant every seen in found {
        seen == name or waiting.has(seen) or every other in neighbors(seen) { found.has(other) }
      }

      if found.has(next) { continue }
      found.add(next)
      waiting.push(next)
    }
  }

  found
}
