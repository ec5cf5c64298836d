// The stored data.
part state_rules

import server/saved_state { Tx }
import server/store { InMemory }
import ./difference { Kind }
import ./edit_request {
  AffectedIndexes, EditRequest, Entry, RequestIndexes, Scan, ScanIndexes, Status,
}
import ./group { Acceptance, GroupKey }
import ./groups { Groups }
import ./preview_spec
import ./related
import ./review { Decision }
import ./roles
import ./source { Source }
import ./turns { Turns }
import ./wiki { Template, Wiki }

// The tables here are keyed by a request's id, and `affected` by a page's title too. A proposed
// text is kept apart from its request, which each step of a preview rewrites.
pub type State {
  pub wiki: Wiki = Wiki(),
  pub requests: store.Table<Text, EditRequest, InMemory, RequestIndexes> = store.Table(),
  pub proposed: store.Table<Text, Source> = store.Table(),
  pub affected: store.Table<(Text, Text), Entry, InMemory, AffectedIndexes> = store.Table(),
  pub groups: Groups = Groups(),
  pub scans: store.Table<Text, Scan, InMemory, ScanIndexes> = store.Table(),
  pub preview_version: Int = 0,  // See `upgrades.preview_version`.
  pub turns: Turns = Turns(),
}

// The table that was stored as "affected" is from before patterns. See step 1 in upgrades.stet.
pub State is store.Tables {
  affected as "entries"
  removed = ["affected"]
}

pub const database = saved_state.Database<State>.new()

// Whether this request's affected list is right for the wiki as it is now.
pub fn State.is_previewed(self, id: Str) -> Bool {
  claim result == (@scans.row(id) is some(Scan { due: none, .. }))

  @scans.get(id) is some(scan) and scan.due is none
}

// Whether publishing this request would undo an edit that it wasn't written against.
pub fn State.is_outdated(self, request: EditRequest) -> Bool {
  if request.reverted_to is not none { return false }
  from = request.from else panic("every proposal has a `from` before the server starts")
  not @wiki.has_text_of(request.template, from)
}

pub fn State.is_open(self, id: Str) -> Bool {
  claim result == (@requests.row(id) is some(request) and request.review.is_open())

  @requests.read(id, request => request.review.is_open()) == some(true)
}

pub fn State.open_ids(self) -> List<Text> {
  claim every id: Text {
    result.has(id) == (@requests.row(id) is some(request) and request.review.is_open())
  }

  claim every j in 0..result.size {
    every i in 0..j { result[i] != result[j] }
  }

  @requests.all_with_key(it => it.status, Status.open.name).keys()
}

pub fn State.open_ids_for(self, template: Str) -> List<Text> {
  claim every id: Text {
    result.has(id)
      == (@requests.row(id) is some(request)
        and request.review.is_open()
        and request.template == template)
  }

  @requests.all_with_key(it => it.open_by_template, template).keys()
}

// The open requests whose previews this edit may have altered.
pub fn State.related_ids(self, saved: related.Edit) -> List<Text> {
  open = @requests.all_with_key(it => it.status, Status.open.name).to_list()
  related.ids(saved, @wiki, open, @proposed)
}

// Whether no open request for this template has a preview that counts as up to date.
pub spec fn State.are_pending_for(self, template: Text) -> Bool {
  every id: Text {
    if @requests.row(id) is some(request)
        and request.review.is_open()
        and request.template == template {
      not @is_previewed(id)
    }
  }
}

// The text that a request proposes or has restored. None means that it removed the template.
pub fn State.new_source(self, id: Str, request: EditRequest) -> Source? {
  if request.reverted_to is some(revision) { return @wiki.source_at(request.template, revision) }
  some(@proposed.get(id) else panic("a proposal has a text"))
}
