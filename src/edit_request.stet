// The stored rows of an edit request and its preview.
import server/store
import ./difference { Difference }
import ./group { GroupKey }
import ./names { Name }
import ./review { Review }

pub type Summary = Text where 1 <= it.size <= 2_000

pub data EditRequest {
  template: Name,
  summary: Summary,
  created: Moment,
  review: Review,

  // The revision that a proposal was written against. A revert has none.
  from: Int? = none,

  // A revert has already restored this revision, and its review changes no template.
  reverted_to: Int? = none,

  // The revision that the new text is compared with. An open proposal has none, and is compared
  // with the latest.
  base: Int? = none,

  // It was rejected or withdrawn while its preview was pending, so its groups may be partial.
  is_provisional: Bool = false,

  discard_preview_at: Moment? = none,
}

// Only a proposal from before `from` does, until `upgrades.run` has filled it in.
pub fn EditRequest.lacks_from(self) -> Bool { @from is none and @reverted_to is none }

pub type Status = open | approved | rejected | withdrawn

pub fn EditRequest.status(self) -> Status {
  match @review.decision?.outcome {
    none => :open
    some(:approved) => :approved
    some(:rejected) => :rejected
    some(:withdrawn) => :withdrawn
  }
}

pub data RequestIndexes {
  status: store.Index<Text>,
  open_by_template: store.Index<Text>,
  open_by_author: store.Index<Text>,
  author_and_time: store.Index<(Text, Moment)>,
  discard_preview: store.Due,
}

pub RequestIndexes is store.Indexes<Text, EditRequest> {
  fn add_keys(edit self, _id: Text, request: EditRequest) {
    @discard_preview.add(request.discard_preview_at)
    @status.add(request.status().name)
    @author_and_time.add((request.review.author, request.created))
    if request.review.is_open() {
      @open_by_template.add(request.template)
      @open_by_author.add(request.review.author)
    }
  }
}

// A page in an affected list. `version` is the one that it gave its group, by joining it or by
// being altered or moved.
pub data Entry { difference: Difference, version: Int }

// `kind` is a request's id and a kind's name.
pub data AffectedIndexes { kind: store.Index<(Text, Text)>, group: store.Index<GroupKey> }

pub AffectedIndexes is store.Indexes<(Text, Text), Entry> {
  fn add_keys(edit self, key: (Text, Text), entry: Entry) {
    @kind.add((key.0, entry.difference.kind.name))
    @group.add(entry.difference.group().key(key.0))
  }
}

// How far a preview has got: it's right for every page whose revision is at most `through`. `due`
// is none when no later page can matter, and so the preview is up to date.
pub data Scan { through: Int, due: Moment? }

pub fn Scan.is_at_start(self) -> Bool { @through == 0 and @due is not none }

pub data ScanIndexes { due: store.Index<Moment> }

pub ScanIndexes is store.Indexes<Text, Scan> {
  fn add_keys(edit self, _id: Text, scan: Scan) {
    if scan.due is some(due) { @due.add(due) }
  }
}
