// Finds what a record's blocks could be merged into, if their order didn't matter. Two networks
// either nest or are apart, so those of one qualifier form trees.
import addr { Addr }
import ./addresses { Block, is_before }
import ./policy { Entry, Qualifier }

// `parent` is the narrowest node that this one can be merged into.
pub data Node { entry: Entry, parent: Size? = none }

// The block of an `ip4` or an `ip6`. Nothing merges into `all`.
pub fn network_of(entry: Entry) -> Block? {
  if entry.target is :block(block) and not block.is_all() { block } else { none }
}

// Returns a node for each entry, in order, and then one for each whole that two nodes are the
// halves of, unless it's an entry too.
pub fn nodes_of(entries: [Entry]) -> List<Node> {
  var nodes = entries.map(entry => Node { entry })
  order = inside_out(entries)

  // The nodes that have no parent yet, in the order of their addresses.
  var roots = List<Size>()
  for step, at in order {
    while roots.last() is some(root) and absorbs(entries[at], nodes[root].entry) {
      nodes[root].parent = at
      _ = roots.pop()
    }

    var upper = at
    while roots.last() is some(lower)
        and joined(nodes[lower].entry, nodes[upper].entry) is some(whole) {
      // The next entry may be this whole, or a repeat of its upper half.
      if order.get(step + 1) is some(next) and absorbs(whole, entries[next]) { break }

      nodes[lower].parent = nodes.size
      nodes[upper].parent = nodes.size
      upper = nodes.size
      nodes.push(Node { entry: whole })
      _ = roots.pop()
    }

    roots.push(upper)
  }

  nodes
}

// The nodes that this one can be merged into, narrowest first.
pub fn ancestors(nodes: [Node], at: Size) -> List<Size> {
  var found = List<Size>(), parent = nodes[at].parent
  while parent is some(next) {
    found.push(next)
    parent = nodes[next].parent
  }

  found
}

fn absorbs(outer: Entry, inner: Entry) -> Bool {
  outer.qualifier == inner.qualifier
    and network_of(outer) is some(wide)
    and network_of(inner) is some(narrow)
    and wide.holds(narrow)
}

fn joined(lower: Entry, upper: Entry) -> Entry? {
  if lower.qualifier != upper.qualifier { return none }
  whole = try Block.of_halves(try network_of(lower), try network_of(upper))
  Entry { qualifier: lower.qualifier, target: :block(whole) }
}

data Listed { at: Size, qualifier: Qualifier, first: Addr, last: Addr }

// The places of the `ip4` and `ip6` entries, by qualifier and then by address. Each comes right
// after those that are inside it.
fn inside_out(entries: [Entry]) -> List<Size> {
  var listed = List<Listed>()
  for at, entry in entries {
    block = network_of(entry) else continue
    listed.push(Listed { at, qualifier: entry.qualifier, first: block.first, last: block.last })
  }

  listed.sort_with((a, b) => {
    if a.qualifier != b.qualifier { return Int(a.qualifier) < Int(b.qualifier) }
    if a.last != b.last { is_before(a.last, b.last) } else { is_before(b.first, a.first) }
  })

  listed.map(each => each.at)
}
