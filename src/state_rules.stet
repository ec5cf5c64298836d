// The rules that every change has to pass, whichever route or job makes it.
part of state

pub State is saved_state.Stored {
  keeps_members = true

  fn rules(before: State, after: State, edit tx: Tx) {
    State { wiki, requests, proposed, affected, groups, scans, preview_version: _, turns: _ } =
      after

    is_protected = tx.keeps_rule(
      "a template changes only by an approval or a revert",
      wiki.templates.all_changes(before.wiki.templates, (name, _, new) => {
        new is some(template) and is_authorized(before, after, tx.role, name, template)
      }),
    )
    proved require is_protected

    is_previewed = tx.keeps_rule(
      "a request is approved only while its preview is up to date",
      requests.all_changes(before.requests, (id, was, new) => {
        is_approved(was) or not is_approved(new) or was_previewed(before, after, id)
      }),
    )
    proved require is_previewed

    is_reviewed = tx.keeps_rule(
      "a request is approved only once every group has been accepted and has had its wait",
      requests.all_changes(before.requests, (id, was, new) => {
        request = new else return true
        is_approved(was)
          or not is_approved(new)
          or request.review.obstacle(groups, id, tx.now) is none
      }),
    )
    proved require is_reviewed

    is_restarted = tx.keeps_rule(
      "a change to a template sends every related preview back to the start",
      wiki.templates.all_changes(before.wiki.templates, (name, _, _) => {
        saved = related.Edit { template: name, old_calls: before.wiki.calls_of(name) }
        after.related_ids(saved).all(id => scans.get(id) is some(scan) and scan.is_at_start())
      }),
    )
    proved require is_restarted

    keeps_pages = tx.keeps_rule(
      "a page is either saved with a new revision, or moved as it is to a free title",
      wiki.pages.all_changes(before.wiki.pages, (title, _, new) => {
        if move_at(before, after, title) is some(move) {
          wiki.pages.get(move.to) == before.wiki.pages.get(move.from)
        } else {
          new is some(page)
            and before.wiki.last_page_revision < page.revision <= wiki.last_page_revision
        }
      }),
    )
    proved require keeps_pages

    is_resumed = tx.keeps_rule(
      "a saved page is pending in every preview that it may alter",
      wiki.pages.all_changes(before.wiki.pages, (title, was, new) => {
        calls = (was?.source.calls else []) + (new?.source.calls else [])
        move_at(before, after, title) is not none or are_pending(before, after, calls)
      }),
    )
    proved require is_resumed

    is_followed = tx.keeps_rule(
      "a moved page takes its entry in every open preview with it",
      wiki.pages.all_changes(before.wiki.pages, (title, _, _) => {
        move = move_at(before, after, title) else return true
        after.open_ids().all(id => {
          not before.affected.has((id, move.from)) or is_carried(before, after, id, move)
        })
      }),
    )
    proved require is_followed

    is_finished = tx.keeps_rule(
      "a preview is finished only once it has passed the last page",
      scans.all_changes(before.scans, (_, _, new) => {
        scan = new else return true
        scan.due is not none or wiki.saved_after(scan.through, 1).is_empty()
      }),
    )
    proved require is_finished

    is_final = tx.keeps_rule(
      "proposed texts, decisions and history never change",
      proposed.all_old_rows(before.proposed, _ => false)
        and wiki.history.all_old_rows(before.wiki.history, _ => false)
        and requests.all_changes(before.requests, (_, was, new) => {
          if was is some(request) {
            request.review.is_open() or new?.review == some(request.review)
          } else {
            true
          }
        })
        and groups.rows.all_changes(before.groups.rows, (key, _, _) => {
          before.requests.get(key.0)?.review.decision is none
        }),
    )
    proved require is_final

    has_fixed_terms = tx.keeps_rule(
      "a request is made in the caller's name, and keeps its terms",
      requests.all_changes(before.requests, (_, was, new) => {
        request = new else return false
        if was is some(earlier) { keeps_terms(earlier, request) } else { is_fresh(request, tx) }
      }),
    )
    proved require has_fixed_terms

    is_accepted_in_person = tx.keeps_rule(
      "only a reviewer accepts a group, in their own name and at the present time",
      groups.rows.all_changes(before.groups.rows, (key, was, new) => {
        group = new else return true
        group.accepts_only(was, own_acceptance(before, key.0, tx))
      }),
    )
    proved require is_accepted_in_person

    is_started_fairly = tx.keeps_rule(
      "a group's wait starts only as it gets its second acceptance, while its request is wide",
      groups.rows.all_changes(before.groups.rows, (key, was, new) => {
        group = new else return true
        is_wide = requests.get(key.0) is some(request) and request.review.is_wide()
        group.starts_only(was, if is_wide { own_acceptance(before, key.0, tx) } else { none })
      }),
    )
    proved require is_started_fairly

    is_decided_in_person = tx.keeps_rule(
      "only a reviewer decides, or the author withdraws, in their own name and at the present time",
      requests.all_changes(before.requests, (_, was, new) => {
        request = new else return true
        decision = request.review.decision else return true
        was?.review.decision is not none or may_decide(request, decision, tx)
      }),
    )
    proved require is_decided_in_person

    takes_effect = tx.keeps_rule(
      "a revert or an approved edit takes effect at once",
      requests.all_changes(before.requests, (id, was, new) => {
        request = new else return true
        is_due = if request.reverted_to is none {
          is_approved(new) and not is_approved(was)
        } else {
          was is none
        }

        not is_due or is_published(before, after, id, request)
      }),
    )
    proved require takes_effect

    loses_no_edit = tx.keeps_rule(
      "an approval replaces only the text that the proposal was written against",
      requests.all_changes(before.requests, (_, was, new) => {
        request = new else return true
        is_published_now = request.reverted_to is none and is_approved(new) and not is_approved(was)
        not is_published_now or was_written_against(before.wiki, request)
      }),
    )
    proved require loses_no_edit

    is_marked = tx.keeps_rule(
      "a request is provisional just if it was rejected or withdrawn while its preview was pending",
      requests.all_changes(before.requests, (id, was, new) => {
        request = new else return true
        earlier = was else return not request.is_provisional
        is_dropped = earlier.review.is_open() and request.status() is :rejected | :withdrawn
        request.is_provisional
          == if is_dropped { not before.is_previewed(id) } else { earlier.is_provisional }
      }),
    )
    proved require is_marked

    // Counting is slow, so the two rules after this one do it for each group, and not for each
    // page.
    tx.guard_rule(
      "a group whose pages change gets a new version",
      affected.all_changes(before.affected, ((id, _), was, new) => {
        is_regrouped(before, after, id, was) and is_regrouped(before, after, id, new)
      }),
    )

    tx.guard_rule(
      "an open request has a group for every page in its preview",
      groups.rows.all_changes(before.groups.rows, (key, _, new) => {
        (new?.pages else 0) == affected.count_by(it => it.group, key)
      }),
    )

    tx.guard_rule(
      "an open request counts the pages in its preview",
      requests.all_changes(before.requests, (id, was, _) => {
        was?.review.decision is not none or has_right_count(after, id)
      })
        and groups.rows.all_changes(
          before.groups.rows,
          (key, _, _) => has_right_count(after, key.0),
        ),
    )

    tx.guard_rule(
      "a preview lists only stored pages",
      affected.all_changes(before.affected, ((_, title), _, new) => {
        new is none or wiki.pages.has(title)
      }),
    )

    tx.guard_rule(
      "a member's pages take at most 256 MB",
      wiki.bytes_saved_by(tx.user_id) <= 256_000_000,
      message: "The pages that you have saved take too much room.",
    )

    // These are only proved, since checking the lists would mean expanding every page again.
    if not tx.skips_proof {
      proved require if before.is_valid() { after.is_valid() }
      proved require if before.is_valid() {
        after.has_scans_within(before.wiki.last_page_revision)
          and (preview_spec.lists_follow_scans(before, after)
            or preview_spec.lists_follow_move(before, after))
      }
    }
  }
}

// The page that's saved next will be ahead of every scan.
spec fn State.is_valid(self) -> Bool {
  last = @wiki.last_page_revision
  last >= 0 and @has_scans_within(last) and every title: Text { @wiki.page_revision(title) <= last }
}

spec fn State.has_scans_within(self, revision: Int) -> Bool {
  every id: Text {
    if @scans.row(id) is some(scan) { 0 <= scan.through <= revision }
  }
}

pub proof fn new_state_is_valid() { claim State {}.is_valid() }

fn is_approved(request: EditRequest?) -> Bool {
  request is some(found) and found.review.is_approved()
}

// A decided request's preview isn't kept up to date, so the change that approves one can't also
// save a page or another template.
fn was_previewed(before: State, after: State, id: Text) -> Bool {
  own_revisions = if after.requests.get(id)?.reverted_to is none { 1 } else { 0 }
  after.is_previewed(id)
    and after.wiki.last_page_revision == before.wiki.last_page_revision
    and after.wiki.history.size() <= before.wiki.history.size() + own_revisions
}

// Whether each open request for a template that these calls may reach has its preview pending.
fn are_pending(before: State, after: State, calls: [Text]) -> Bool {
  claim result == every template in before.wiki.called_by(calls) { after.are_pending_for(template) }

  before.wiki.called_by(calls).all(template => {
    after.open_ids_for(template).all(id => not after.is_previewed(id))
  })
}

data Move { from: Text, to: Text }

// The move that this change makes from this title, or to it.
fn move_at(before: State, after: State, title: Text) -> Move? {
  claim if result is some(move) {
    (title == move.from or title == move.to)
      and wiki.is_moved(before.wiki, after.wiki, move.from, move.to)
  } else {
    every other: Text {
      not wiki.is_moved(before.wiki, after.wiki, title, other)
        and not wiki.is_moved(before.wiki, after.wiki, other, title)
    }
  }

  if before.wiki.moved_title(title, after.wiki) is some(to) { return Move { from: title, to } }
  Move { from: try after.wiki.moved_title(title, before.wiki), to: title }
}

// Whether the request's list has the same difference as it had, under the page's new title alone.
fn is_carried(before: State, after: State, id: Text, move: Move) -> Bool {
  after.affected.get((id, move.to))?.difference == before.affected.get((id, move.from))?.difference
    and not before.affected.has((id, move.to))
    and not after.affected.has((id, move.from))
}

// Only a revert has a `base` while it's open, so a proposal is previewed against the latest text.
fn is_fresh(request: EditRequest, tx: Tx) -> Bool {
  request.review.author == tx.user_id
    and request.created == tx.now
    and request.review.is_open()
    and (request.base is none) == (request.reverted_to is none)
    and (request.from is none) != (request.reverted_to is none)
}

fn keeps_terms(was: EditRequest, new: EditRequest) -> Bool {
  new.template == was.template
    and new.summary == was.summary
    and new.created == was.created
    and (new.from == was.from or was.lacks_from())
    and new.reverted_to == was.reverted_to
    and new.review.author == was.review.author
    and new.review.policy == was.review.policy
    and (new.base == was.base or (was.base is none and not new.review.is_open()))
}

// The only acceptance that this change may add to the request's groups.
fn own_acceptance(before: State, id: Text, tx: Tx) -> Acceptance? {
  request = try before.requests.get(id)
  if tx.role < roles.reviewer or tx.user_id == request.review.author { return none }
  Acceptance { reviewer: tx.user_id, at: tx.now }
}

fn may_decide(request: EditRequest, decision: Decision, tx: Tx) -> Bool {
  is_author = tx.user_id == request.review.author
  decision.by == tx.user_id and decision.at == tx.now and match decision.outcome {
    :approved | :rejected => tx.role >= roles.reviewer and not is_author
    :withdrawn => is_author and request.reverted_to is none
  }
}

// Whether this change makes the request the template's next revision. Its `base` has to be the one
// that it replaces, or a revert's review would be of some other edit.
fn is_published(before: State, after: State, id: Text, request: EditRequest) -> Bool {
  replaced = before.wiki.templates.get(request.template)?.revision else 0
  template = after.wiki.templates.get(request.template) else return false
  template.revision == replaced + 1
    and after.wiki.history.get((request.template, template.revision))?.request == some(id)
    and (request.reverted_to is none or request.base == some(replaced))
}

// Whether the template's text in this wiki is the one that the proposal was written against.
fn was_written_against(wiki: Wiki, request: EditRequest) -> Bool {
  from = request.from else return false
  latest = wiki.templates.get(request.template)
  written_against = if from == 0 {
    none
  } else {
    wiki.history.get((request.template, from))?.source
  }

  from == (latest?.revision else 0) or written_against?.text == latest?.source?.text
}

// Whether this change approves a request for just this text, or is an administrator's revert to an
// earlier text that's now up for review.
fn is_authorized(before: State, after: State, role: Int, name: Text, template: Template) -> Bool {
  revision = after.wiki.history.get((name, template.revision)) else return false
  id = revision.request
  request = after.requests.get(id) else return false
  if request.template != name or revision.source != template.source { return false }
  if request.reverted_to is some(earlier) {
    role >= roles.administrator
      and not before.requests.has(id)
      and request.review.is_open()
      and template.source == before.wiki.source_at(name, earlier)
  } else {
    request.review.is_approved()
      and not is_approved(before.requests.get(id))
      and template.source == before.proposed.get(id)
  }
}

fn is_regrouped(before: State, after: State, id: Text, changed: Entry?) -> Bool {
  entry = changed else return true
  is_open = after.requests.read(id, request => request.review.is_open()) else return false

  // It's being discarded.
  if not is_open and not after.scans.has(id) { return true }
  key = entry.difference.group().key(id)
  after.groups.rows.read(key, group => group.version)
    != before.groups.rows.read(key, group => group.version)
}

fn has_right_count(state: State, id: Text) -> Bool {
  unaffected = state.affected.count_by(it => it.kind, (id, Kind.possible_loop.name))
  request = state.requests.get(id) else return false
  request.review.affected_pages() == state.affected.count_under(id) - unaffected
}
