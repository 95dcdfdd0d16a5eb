part of cells

spec fn are_starts(starts: [Addr]) -> Bool {
  starts.size > 0 and starts[0] == lowest and every i in 0..starts.size, j in i..starts.size {
    position(starts[i]) <= position(starts[j])
  }
}

spec fn cell_of(starts: [Addr], address: Addr) -> Int {
  claim if are_starts(starts) {
    0 <= result < starts.size
      and every i in 0..starts.size { (i <= result) == (position(starts[i]) <= position(address)) }
  }

  starts.find_last_where(start => position(start) <= position(address)) else 0
}

// Of the blocks from `from` on, the first that has the address is at `owner`, if any is.
spec fn is_first(entries: [Entry], from: Int, owner: Int, address: Addr) -> Bool {
  0 <= from <= owner <= entries.size
    and (owner == entries.size or entries[owner].names(address))
    and every i in from..owner { not entries[i].names(address) }
}

proof fn reaches_owner(entries: [Entry], place: Place, owner: Int, address: Addr) {
  require place.is_in(entries) and is_first(entries, 0, owner, address)
  decreases place.stop - place.at
  claim if place.at <= owner < place.stop {
    gets_at_once(entries[place.at..], address, entries[owner].qualifier)
  }

  if place.at < owner < place.stop {
    reaches_owner(entries, Place { ..place, at: place.at + 1 }, owner, address)
  }
}
