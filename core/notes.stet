// What the holdings' notes promise. search.stet relies on them to pass over holdings, and lowers
// them. blocks.stet raises them when it makes room.
//
// A place in an owner's rows touches a holding whose note on :own_rows has room for it. Any other
// safe place is either all open, or is within the distance of a holding whose note on :nearby has
// room for it. The other two reaches only choose among places, so nothing is claimed of theirs.

import ./books { Books }
import ./holdings { HoldingMap }
import ./openings
import ./owners { Owner, nobody }
import ./places { is_growth }
import ./runs { longest_remembered }
import ./trees { unknown }
import ./usage { Usage }

// How far a search may go from a holding. A holding has a note for each, and all but the first are
// only about places that need a new row.
pub type Reach = own_rows | same_banks | same_band | nearby

// How many bands from a holding the :nearby search goes.
pub fn radius(books: Books) -> Int { max(books.bands.distance, 1) }

// The books are ready, and their notes hide no place from a search.
pub spec fn is_searchable(books: Books, memory: [u8]) -> Bool {
  ledger = books.ledger(memory)
  openings.may_search(books, memory) and hide_nothing(ledger.usage, ledger.holdings)
}

pub const own_kind = Int(Reach.own_rows)
pub const near_kind = Int(Reach.nearby)

pub spec fn hide_nothing(usage: Usage, map: HoldingMap) -> Bool {
  opaque

  are_short(usage, map) and every owner: Owner {
    every start in 0..usage.device.cell_count() {
      every end in 0..usage.device.cell_count() + 1 {
        owner == nobody or is_known(usage, map, owner, start, end)
      }
    }
  }
}

// No long run is remembered.
pub spec fn are_short(usage: Usage, map: HoldingMap) -> Bool {
  every owner: Owner {
    every band: Int {
      owner == nobody
        or map.note(owner, band, near_kind) == unknown
        or map.note(owner, band, near_kind) < longest_remembered * usage.device.band_cells()
    }
  }
}

pub spec fn is_known(usage: Usage, map: HoldingMap, owner: Owner, start: Int, end: Int) -> Bool {
  opaque

  (not usage.is_place(:own(owner), start, end)
      or has_note(usage, map, owner, start, end, own_kind, 0))
    and (not is_growth(usage, owner, start, end)
      or has_note(usage, map, owner, start, end, near_kind, usage.distance))
}

// One of an owner's holdings, within a margin of a place, has a note with room for it.
pub spec fn has_note(
  usage: Usage,
  map: HoldingMap,
  owner: Owner,
  start: Int,
  end: Int,
  kind: Int,
  margin: Int,
) -> Bool {
  any band in usage.device.band_of(start) - margin..usage.device.band_of(end - 1) + margin + 1 {
    map.note(owner, band, kind) >= min(end - start, unknown)
  }
}
