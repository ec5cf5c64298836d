// The groups of a request that an older release decided. It had one for each kind, and kept them in
// the request's own row, which never changes once it's decided.
import ./difference { Kind }
import ./group { Acceptance, Group, GroupId, PageCount }
import ./groups { Groups }
import ./patterns

pub data OlderGroup { pages: PageCount, version: Int, acceptances: List<Acceptance> = [] }

// Returns them as they'd be stored today, with empty patterns. They have no starts, so each waited
// from its second acceptance.
pub fn converted(request: Str, older: Map<Kind, OlderGroup>) -> Groups {
  var groups = Groups()
  for kind, saved in older {
    var group = Group(saved.pages, saved.version)
    for given in saved.acceptances { group.accept(given, is_wide: false) }
    groups.add(GroupId { kind, pattern: patterns.empty_id }.key(request), group)
  }

  groups
}
