// Says whether a block can be moved up a record without changing anything for its addresses. The
// edges of the record's blocks cut the addresses into cells, and a cell's addresses are treated
// alike.
import addr { Addr }
import ./addresses { Block, highest, is_before, lowest }
import ./policy { Entry, Qualifier }

// A cell's owner is the place of the first block that has it, or the record's size if none does.
// It's settled once it's in a block that has been given its final place.
pub type Cells { starts: List<Addr>, owners: List<Size>, is_settled: List<Bool> }

pub fn Cells.of(entries: [Entry]) -> Cells {
  starts = edges_of(entries)
  var owners = List.filled(starts.size, Size(entries.size))

  // An address is in at most 130 different blocks, so no cell is written more often than that.
  for at, entry in reverse entries {
    :block(block) = entry.target else continue
    (first, end) = cells_in(starts, block)
    for cell in first..end { owners[cell] = at }
  }

  Cells { is_settled: List.filled(starts.size, false), starts, owners }
}

pub fn Cells.settle(edit self, block: Block) {
  (first, end) = cells_in(@starts, block)
  for cell in first..end { @is_settled[cell] = true }
}

// A place for a block. `stop` is that of the next term that needs a lookup, or the record's size.
pub data Place { at: Size, stop: Size }

// Returns a cell that keeps the block from this place, if there is one. The search begins at
// `hint`, so that a caller who asks again needn't go over the same cells.
pub fn Cells.obstacle(
  self,
  entries: [Entry],
  qualifier: Qualifier,
  block: Block,
  place: Place,
  hint: Size? = none,
) -> Size? {
  (first, end) = cells_in(@starts, block)
  middle: Size = hint else first
  for cell in middle..end {
    if not @can_take(entries, qualifier, cell, place) { return cell }
  }

  for cell in first..middle {
    if not @can_take(entries, qualifier, cell, place) { return cell }
  }

  none
}

// Either the cell's addresses never get as far as this place, or they'd get the same verdict before
// their next lookup. What a lookup finds can change without making the record stale.
fn Cells.can_take(self, entries: [Entry], qualifier: Qualifier, cell: Size, place: Place) -> Bool {
  owner = @owners[cell]
  @is_settled[cell] or (place.at <= owner < place.stop and entries[owner].qualifier == qualifier)
}

fn edges_of(entries: [Entry]) -> List<Addr> {
  var edges: List<Addr> = [lowest]
  for entry in entries {
    :block(block) = entry.target else continue
    edges.push(block.first)
    if block.last != highest { edges.push(addresses.next(block.last)) }
  }

  edges.sort_with((a, b) => is_before(a, b))
  edges.dedup()
  edges
}

// The block's first cell, and the one after its last.
fn cells_in(starts: [Addr], block: Block) -> (Size, Size) {
  first = cell_starting_at(starts, block.first)
  if block.last == highest { return (first, starts.size) }
  (first, cell_starting_at(starts, addresses.next(block.last)))
}

fn cell_starting_at(starts: [Addr], edge: Addr) -> Size {
  cell = starts.partition_point(start => is_before(start, edge))
  if starts.get(cell) != edge { panic("a merged block has the edges of its parts") }
  cell
}
