// Finds what a record's blocks could be merged into, if their order didn't matter. Two networks
// either nest or are apart, so those of one qualifier form trees.
import addr { Addr }
import ./addresses { Block, is_before, position }
import ./policy { Entry, Qualifier }

// `parent` is the narrowest node that this one can be merged into.
pub data Node { entry: Entry, parent: Size? = none }

// The block of an `ip4` or an `ip6`. Nothing merges into `all`.
pub fn network_of(entry: Entry) -> Block? {
  if entry.target is :block(block) and not block.is_all() { block } else { none }
}

// Both are an `ip4` or an `ip6`, with one qualifier.
pub spec fn is_inside(inner: Entry, outer: Entry) -> Bool {
  inner.qualifier == outer.qualifier
    and inner.target is :block(narrow)
    and outer.target is :block(wide)
    and not narrow.is_all()
    and not wide.is_all()
    and position(wide.first) <= position(narrow.first)
    and position(narrow.last) <= position(wide.last)
}

pub spec fn is_part(part: Entry, whole: Entry) -> Bool { part == whole or is_inside(part, whole) }

// It has no address that its parts among these entries don't.
pub spec fn is_made_of(whole: Entry, entries: [Entry]) -> Bool {
  every address: Addr {
    if whole.names(address) {
      any part in entries { is_part(part, whole) and part.names(address) }
    }
  }
}

pub spec fn are_nested(nodes: [Node]) -> Bool {
  every node in nodes {
    if node.parent is some(at) { at < nodes.size and is_inside(node.entry, nodes[at].entry) }
  }
}

// Returns a node for each entry, in order, and then one for each whole that two nodes are the
// halves of, unless it's an entry too.
pub fn nodes_of(entries: [Entry]) -> List<Node> {
  claim result.size >= entries.size and every at, entry in entries { result[at].entry == entry }
  claim are_nested(result) and every node in result { is_made_of(node.entry, entries) }

  var nodes = entries.map(entry => Node { entry })
  order = inside_out(entries)

  // The nodes that have no parent yet, in the order of their addresses.
  var roots = List<Size>()
  for step, at in order {
    invariant nodes.size >= entries.size and every i, entry in entries { nodes[i].entry == entry }

    while roots.last() is some(root) and absorbs(entries[at], nodes[root].entry) {
      nodes[root].parent = at
      _ = roots.pop()
    }

    var upper = at
    while roots.last() is some(lower)
        and joined(nodes[lower].entry, nodes[upper].entry) is some(whole) {
      invariant every node in nodes { is_made_of(node.entry, entries) }

      // The next entry may be this whole, or a repeat of its upper half.
      if order.get(step + 1) is some(next) and absorbs(whole, entries[next]) { break }

      nodes[lower].parent = nodes.size
      nodes[upper].parent = nodes.size
      upper = nodes.size
      nodes.push(Node { entry: whole })
      _ = roots.pop()
    }

    roots.push(upper)
  }

  nodes
}

// The nodes that this one can be merged into, narrowest first.
pub fn ancestors(nodes: [Node], at: Size) -> List<Size> {
  proved require are_nested(nodes) and at < nodes.size
  claim every node in result {
    node < nodes.size and is_inside(nodes[at].entry, nodes[node].entry)
  }

  var found = List<Size>(), parent = nodes[at].parent
  for _ in nodes {
    invariant if parent is some(node) {
      node < nodes.size and is_inside(nodes[at].entry, nodes[node].entry)
    }

    next = parent else return found
    found.push(next)
    parent = nodes[next].parent
  }

  panic("no node is its own ancestor")
}

fn absorbs(outer: Entry, inner: Entry) -> Bool {
  claim result == is_inside(inner, outer)

  outer.qualifier == inner.qualifier
    and network_of(outer) is some(wide)
    and network_of(inner) is some(narrow)
    and wide.holds(narrow)
}

fn joined(lower: Entry, upper: Entry) -> Entry? {
  claim if result is some(whole) {
    is_inside(lower, whole) and is_inside(upper, whole) and every address: Addr {
      whole.names(address) == (lower.names(address) or upper.names(address))
    }
  }

  if lower.qualifier != upper.qualifier { return none }
  whole = try Block.of_halves(try network_of(lower), try network_of(upper))
  Entry { qualifier: lower.qualifier, target: :block(whole) }
}

data Listed { at: Size, qualifier: Qualifier, first: Addr, last: Addr }

// The places of the `ip4` and `ip6` entries, by qualifier and then by address. Each comes right
// after those that are inside it.
fn inside_out(entries: [Entry]) -> List<Size> {
  var listed = List<Listed>()
  for at, entry in entries {
    block = network_of(entry) else continue
    listed.push(Listed { at, qualifier: entry.qualifier, first: block.first, last: block.last })
  }

  listed.sort_with((a, b) => {
    if a.qualifier != b.qualifier { return Int(a.qualifier) < Int(b.qualifier) }
    if a.last != b.last { is_before(a.last, b.last) } else { is_before(b.first, a.first) }
  })

  listed.map(each => each.at)
}
