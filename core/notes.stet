// What's remembered of retired parcels. It's filed under the active sections that need it, and not
// under their parcels, so the flats of a tower all read one copy.

import ./contacts { Note }
import ./geometry { Limits, Segment }
import ./ledger { Entry }
import ./reach { are_near }

pub type Notes {
  near: Map<Segment, List<Note>> = Map(),
  // The parcels that a section starts inside, if it starts a ring and is nudged.
  enclosing: Map<Segment, List<Int>> = Map(),
}

pub fn Notes.new() -> Notes { Notes {} }

pub fn Notes.near_to(self, section: Segment) -> [Note] { @near.get(section) else [] }
pub fn Notes.parcels_around(self, section: Segment) -> [Int] { @enclosing.get(section) else [] }

pub spec fn Notes.has(self, section: Segment, entry: Entry) -> Bool {
  @near.get(section) is some(notes) and any note in notes { note.entry() == entry }
}

// Each active section has a note of every retired one that's near it, and no other section has any
// notes.
pub spec fn Notes.agree_with(self, ledger: [Entry], limits: Limits) -> Bool {
  opaque
  (every section: Segment {
    every entry: Entry {
      if @has(section, entry) {
        entry.is_retired
          and ledger.has(entry)
          and any active in ledger { not active.is_retired and active.segment == section }
      }
    }
  })
    and every active in ledger {
      every entry in ledger {
        if not active.is_retired
            and entry.is_retired
            and are_near(active.segment, entry.segment, limits) {
          @has(active.segment, entry)
        }
      }
    }
}

// Each parcel that has the section will ask for the same note. It's kept once if they ask in a row.
pub fn Notes.add(edit self, section: Segment, take note: Note) {
  claim every key: Segment {
    every entry: Entry {
      @has(key, entry)
        == ((old self).has(key, entry) or (key == section and entry == (old note).entry()))
    }
  }

  edit notes = @near.get_or_insert(section, [])
  if notes.last() != note { notes.push(note) }
}

pub fn Notes.add_enclosure(edit self, section: Segment, parcel: Int) {
  edit parcels = @enclosing.get_or_insert(section, [])
  if parcels.last() != parcel { parcels.push(parcel) }
}

pub fn Notes.forget(edit self, section: Segment) {
  claim every key: Segment {
    every entry: Entry {
      @has(key, entry) == (key != section and (old self).has(key, entry))
    }
  }

  @near.swap_remove(section)
  @enclosing.swap_remove(section)
}
