// Merges a record's blocks wherever that changes nothing for any address.
import addr { Addr }
import ./addresses { Block }
import ./cells { Cells, Place }
import ./nesting { Node }
import ./policy { Entry }

// What has become of a node. A whole is broken once one of its parts has been placed without it.
type State = free | blocked_by(Size) | placed | broken

// Each block in turn grows as wide as it can, by taking in later ones. That never depends on how
// the later ones are merged, so one pass leaves nothing to merge.
pub fn merged(entries: [Entry]) -> List<Entry> {
  nodes = nesting.nodes_of(entries)
  var states = List.filled(nodes.size, State.free), cells = Cells.of(entries)
  var kept = List<Entry>(), stop = next_stop(entries, 0)
  for at, entry in entries {
    if at == stop {
      kept.push(entry)
      stop = next_stop(entries, at + 1)
      continue
    }

    around = nesting.ancestors(nodes, at)
    if states[at] is :placed or around.any(node => states[node] is :placed) { continue }

    widest = widest_of(around, nodes, edit states, cells, entries, Place { at, stop })
    states[widest] = :placed
    break_wholes(edit states, nodes, widest, entries.size)
    cells.settle(block_of(nodes[widest]))
    kept.push(nodes[widest].entry)
  }

  kept
}

// The place of the first entry from `from` on that isn't an `ip4` or an `ip6`, or else the end.
fn next_stop(entries: [Entry], from: Size) -> Size {
  skipped =
    entries[from..].find_where(entry => nesting.network_of(entry) is none) else return entries.size
  from + skipped
}

// The widest node that can stand at this place: one of those around its entry, or else that
// entry's.
fn widest_of(
  around: [Size],
  nodes: [Node],
  edit states: List<State>,
  cells: Cells,
  entries: [Entry],
  place: Place,
) -> Size {
  var widest = place.at
  for node in around {
    if states[node] is :broken { continue }

    // Many small blocks may try the same large one.
    hint: Size? = if states[node] is :blocked_by(cell) { cell } else { none }
    qualifier = nodes[node].entry.qualifier
    if cells.obstacle(entries, qualifier, block_of(nodes[node]), place, hint) is some(cell) {
      states[node] = :blocked_by(cell)
      break
    }

    widest = node
  }

  widest
}

// The wholes that needed the placed node can't be made any more. An entry needs no parts.
fn break_wholes(edit states: List<State>, nodes: [Node], placed: Size, entry_count: Size) {
  claim states.size == old states.size

  var parent = nodes[placed].parent
  while parent is some(node) and node >= entry_count {
    states[node] = :broken
    parent = nodes[node].parent
  }
}

fn block_of(node: Node) -> Block {
  nesting.network_of(node.entry) else panic("only networks are merged")
}
