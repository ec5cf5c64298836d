// Keeps count of how much more time for previews each author has had than the others.
import server/store

// An author with no row has no lead. A restart forgets the leads, which only puts everyone level.
pub type Turns { leads: store.Table<Text, Duration, store.Unsaved> = store.Table() }

pub Turns is store.Tables { may edit }

pub fn Turns.new() -> Turns { Turns {} }

// Of the authors who are waiting, one with the least lead goes next.
pub fn Turns.lead_of(self, author: Str) -> Duration { @leads.get(author) else 0s }

// Records that this author went next, and how long that took. Leads are measured from where they
// stood, so nobody saves up time by staying away, or owes for time that nobody else wanted.
pub fn Turns.charge(edit self, author: Str, took: Duration) {
  level = @lead_of(author)
  for (other, lead) in @leads.all().to_list() {
    if lead > level { @leads.put(other, lead - level) } else { @leads.remove(other) }
  }

  @leads.put(author, took)
}
