// Merges a record's blocks wherever that changes nothing for any address.
import addr { Addr }
import ./addresses { Block }
import ./cells { Cells, Place, gets_at_once }
import ./lookups { Zone }
import ./nesting { Node, is_made_of, is_part }
import ./policy { Entry, Qualifier, has_no_redirect, is_in_order }
import ./receiver { Reading, are_equivalent, reading }

part proofs/merge

// What has become of a node. A whole is broken once one of its parts has been placed without it.
type State = free | blocked_by(Size) | placed | broken

// Each block in turn grows as wide as it can, by taking in later ones. That never depends on how
// the later ones are merged, so one pass leaves nothing to merge.
pub fn merged(entries: [Entry]) -> List<Entry> {
  claim are_equivalent(result, entries)
  claim if is_in_order(entries) { is_in_order(result) }

  // A merged block has just the addresses of its parts, and every entry is a part of one.
  claim every whole in result { is_made_of(whole, entries) }
  claim every part in entries {
    any whole in result { is_part(part, whole) }
  }

  nodes = nesting.nodes_of(entries)
  var states = List.filled(nodes.size, State.free), cells = Cells.of(entries)
  var kept = List<Entry>(), stop = next_stop(entries, 0)
  for at, entry in entries {
    invariant at <= stop <= entries.size
    invariant every i in at..stop { entries[i].target is :block(_) }
    invariant are_equivalent(kept + entries[at..], entries)
    invariant if is_in_order(entries) {
      is_in_order(kept) and (at == entries.size or has_no_redirect(kept))
    }

    invariant every node, state in states {
      if state is :placed { kept.has(nodes[node].entry) }
    }

    invariant every address: Addr {
      if cells.has_settled(address) { is_named(kept, address) }
    }

    if at == stop {
      kept.push(entry)
      stop = next_stop(entries, at + 1)
      continue
    }

    around = nesting.ancestors(nodes, at)
    if states[at] is :placed or around.any(node => states[node] is :placed) {
      proof drops(kept, entry, entries[at + 1..])
      continue
    }

    widest = widest_of(around, nodes, edit states, cells, entries, Place { at, stop })
    proof widens(kept, entry, nodes[widest].entry, entries[at + 1..])
    states[widest] = :placed
    break_wholes(edit states, nodes, widest, entries.size)
    cells.settle(block_of(nodes[widest]))
    kept.push(nodes[widest].entry)
  }

  kept
}

// The place of the first entry from `from` on that isn't an `ip4` or an `ip6`, or else the end.
fn next_stop(entries: [Entry], from: Size) -> Size {
  claim from <= result <= entries.size
    and every i in from..result { entries[i].target is :block(_) }

  skipped =
    entries[from..].find_where(entry => nesting.network_of(entry) is none) else return entries.size
  from + skipped
}

// The widest node that can stand at this place: one of those around its entry, or else that
// entry's.
fn widest_of(
  around: [Size],
  nodes: [Node],
  edit states: List<State>,
  cells: Cells,
  entries: [Entry],
  place: Place,
) -> Size {
  proved require cells.are_of(entries) and place.is_in(entries)
  claim states.size == old states.size
  claim every i in 0..states.size {
    if states[i] is :placed { (old states)[i] is :placed }
  }

  claim result == place.at
    or (around.has(result)
      and result < nodes.size
      and can_stand(nodes[result].entry, cells, entries[place.at..]))

  var widest = place.at
  for node in around {
    if states[node] is :broken { continue }

    // Many small blocks may try the same large one.
    hint: Size? = if states[node] is :blocked_by(cell) { cell } else { none }
    qualifier = nodes[node].entry.qualifier
    if cells.obstacle(entries, qualifier, block_of(nodes[node]), place, hint) is some(cell) {
      states[node] = :blocked_by(cell)
      break
    }

    widest = node
  }

  widest
}

// The wholes that needed the placed node can't be made any more. An entry needs no parts.
fn break_wholes(edit states: List<State>, nodes: [Node], placed: Size, entry_count: Size) {
  proved require nesting.are_nested(nodes) and placed < nodes.size
  claim states.size == old states.size
  claim every i in 0..states.size {
    if states[i] is :placed { (old states)[i] is :placed }
  }

  for node in nesting.ancestors(nodes, placed) {
    if node < entry_count { break }
    states[node] = :broken
  }
}

fn block_of(node: Node) -> Block {
  nesting.network_of(node.entry) else panic("only networks are merged")
}
