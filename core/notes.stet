// What's remembered of retired parcels. It's filed under the active edges that need it, and not
// under their parcels, so the flats of a tower all read one copy.

import ./contacts { Note }
import ./geometry { Limits, Segment }
import ./ledger { Entry }
import ./reach { are_near }

pub type Notes {
  near: Map<Segment, List<Note>> = Map(),
  // The parcels that an edge starts inside, if it starts a ring and is nudged.
  enclosing: Map<Segment, List<Int>> = Map(),
}

pub fn Notes.new() -> Notes { Notes {} }

pub fn Notes.near_to(self, edge: Segment) -> [Note] { @near.get(edge) else [] }
pub fn Notes.parcels_around(self, edge: Segment) -> [Int] { @enclosing.get(edge) else [] }

pub spec fn Notes.has(self, edge: Segment, entry: Entry) -> Bool {
  @near.get(edge) is some(notes) and any note in notes { note.entry() == entry }
}

// Each active edge has a note of every retired one that's near it, and no other edge has any notes.
pub spec fn Notes.agree_with(self, ledger: [Entry], limits: Limits) -> Bool {
  opaque
  (every edge: Segment {
    every entry: Entry {
      if @has(edge, entry) {
        ledger.has(entry)
          and any active in ledger { not active.is_retired and active.segment == edge }
      }
    }
  })
    and every active in ledger {
      every entry in ledger {
        if not active.is_retired
            and entry.is_retired
            and are_near(active.segment, entry.segment, limits) {
          @has(active.segment, entry)
        }
      }
    }
}

// Each parcel that has the edge will ask for the same note. It's kept once if they ask in a row.
pub fn Notes.add(edit self, edge: Segment, take note: Note) {
  claim every key: Segment {
    every entry: Entry {
      @has(key, entry)
        == ((old self).has(key, entry) or (key == edge and entry == (old note).entry()))
    }
  }

  edit notes = @near.get_or_insert(edge, [])
  if notes.last() != note { notes.push(note) }
}

pub fn Notes.add_enclosure(edit self, edge: Segment, parcel: Int) {
  edit parcels = @enclosing.get_or_insert(edge, [])
  if parcels.last() != parcel { parcels.push(parcel) }
}

pub fn Notes.forget(edit self, edge: Segment) {
  claim every key: Segment {
    every entry: Entry {
      @has(key, entry) == (key != edge and (old self).has(key, entry))
    }
  }

  @near.swap_remove(edge)
  @enclosing.swap_remove(edge)
}
