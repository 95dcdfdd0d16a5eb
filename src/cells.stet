// Says whether a block can be moved up a record without changing anything for its addresses. The
// edges of the record's blocks cut the addresses into cells, and a cell's addresses are treated
// alike.
import addr { Addr }
import ./addresses { Block, highest, is_before, is_between, lowest, position }
import ./policy { Entry, Qualifier }

part proofs/cells

// A cell's owner is the place of the first block that has it, or the record's size if none does.
// It's settled once it's in a block that has been given its final place.
pub type Cells { starts: List<Addr>, owners: List<Size>, is_settled: List<Bool> }
  claim are_starts(@starts) and @owners.size == @starts.size and @is_settled.size == @starts.size

pub spec fn Cells.are_of(self, entries: [Entry]) -> Bool {
  every address: Addr {
    is_first(entries, 0, @owners[cell_of(@starts, address)], address)
  }
}

pub spec fn Cells.has_settled(self, address: Addr) -> Bool {
  @is_settled[cell_of(@starts, address)]
}

// The address gets this verdict before any lookup.
pub spec fn gets_at_once(entries: [Entry], address: Addr, qualifier: Qualifier) -> Bool {
  entry = entries.first() else return false
  if entry.names(address) { return entry.qualifier == qualifier }
  entry.target is :block(_) and gets_at_once(entries[1..], address, qualifier)
}

pub fn Cells.of(entries: [Entry]) -> Cells {
  claim result.are_of(entries) and every address: Addr { not result.has_settled(address) }

  starts = edges_of(entries)
  var owners = List.filled(starts.size, Size(entries.size))

  // An address is in at most 130 different blocks, so no cell is written more often than that.
  for at, entry in reverse entries {
    invariant every address: Addr {
      is_first(entries, at, owners[cell_of(starts, address)], address)
    }

    :block(block) = entry.target else continue
    (first, end) = cells_in(starts, block)
    owners[first..end].fill(at)
  }

  Cells { is_settled: List.filled(starts.size, false), starts, owners }
}

pub fn Cells.settle(edit self, block: Block) {
  claim every entries: List<Entry> { @are_of(entries) == (old self).are_of(entries) }
  claim every address: Addr {
    @has_settled(address)
      == ((old self).has_settled(address) or is_between(address, block.first, block.last))
  }

  (first, end) = cells_in(@starts, block)
  @is_settled[first..end].fill(true)
}

// A place for a block. `stop` is that of the next term that needs a lookup, or the record's size.
pub data Place { at: Size, stop: Size }

pub spec fn Place.is_in(self, entries: [Entry]) -> Bool {
  @at <= @stop <= entries.size and every i in @at..@stop { entries[i].target is :block(_) }
}

// Returns a cell that keeps the block from this place, if there is one. The search begins at
// `hint`, so that a caller who asks again needn't go over the same cells.
pub fn Cells.obstacle(
  self,
  entries: [Entry],
  qualifier: Qualifier,
  block: Block,
  place: Place,
  hint: Size? = none,
) -> Size? {
  proved require @are_of(entries) and place.is_in(entries)
  claim every address: Addr {
    if result is none and is_between(address, block.first, block.last) {
      @has_settled(address) or gets_at_once(entries[place.at..], address, qualifier)
    }
  } by {
    reaches_owner(entries, place, @owners[cell_of(@starts, address)], address)
  }

  (first, end) = cells_in(@starts, block)
  middle: Size = hint else first
  for cell in middle..end {
    if not @can_take(entries, qualifier, cell, place) { return cell }
  }

  for cell in first..middle {
    if not @can_take(entries, qualifier, cell, place) { return cell }
  }

  none
}

// Either the cell's addresses never get as far as this place, or they'd get the same verdict before
// their next lookup. What a lookup finds can change without making the record stale.
fn Cells.can_take(self, entries: [Entry], qualifier: Qualifier, cell: Size, place: Place) -> Bool {
  owner = @owners[cell]
  @is_settled[cell] or (place.at <= owner < place.stop and entries[owner].qualifier == qualifier)
}

fn edges_of(entries: [Entry]) -> List<Addr> {
  claim are_starts(result)

  var edges: List<Addr> = [lowest]
  for entry in entries {
    :block(block) = entry.target else continue
    edges.push(block.first)
    if block.last != highest { edges.push(addresses.next(block.last)) }
  }

  edges.sort_with((a, b) => is_before(a, b))
  edges.dedup()
  edges
}

// The block's first cell, and the one after its last.
fn cells_in(starts: [Addr], block: Block) -> (Size, Size) {
  proved require are_starts(starts)
  claim every address: Addr {
    (result.0 <= cell_of(starts, address) < result.1)
      == is_between(address, block.first, block.last)
  }

  first = cell_starting_at(starts, block.first)
  if block.last == highest { return (first, starts.size) }
  (first, cell_starting_at(starts, addresses.next(block.last)))
}

fn cell_starting_at(starts: [Addr], edge: Addr) -> Size {
  proved require are_starts(starts)
  claim every address: Addr {
    (result <= cell_of(starts, address)) == (position(edge) <= position(address))
  }

  cell = starts.partition_point(start => is_before(start, edge))
  if starts.get(cell) != edge { panic("a merged block has the edges of its parts") }
  cell
}
