part of write_out

spec fn leaves_nobody(zone: Zone, entries: [Entry]) -> Bool {
  every domain: Text, address: Addr {
    every limit: Int {
      reading(zone, domain, entries, address, limit).end is not :unmatched
    }
  }
}

// How entries that are all blocks end.
spec fn first_match(blocks: [Entry], address: Addr) -> End {
  entry = blocks.first() else return :unmatched
  if entry.target is :block(block) and is_between(address, block.first, block.last) {
    return :matched(entry.qualifier)
  }

  first_match(blocks[1..], address)
}

spec fn end_for(qualifier: Qualifier?) -> End {
  if qualifier is some(given) { :matched(given) } else { :unmatched }
}

// An address gets no error, and ends the same way where it's written out, unless it's left to
// `closing`.
spec fn is_written(found: End, written: End, closing: Qualifier?) -> Bool {
  match found {
    :matched(qualifier) => written == if closing == qualifier { :unmatched } else { found }
    :unmatched => written is :unmatched
    :missing(_) | :gave_up => false
  }
}

spec fn or_else(earlier: End, later: End) -> End {
  if earlier is :unmatched { later } else { earlier }
}

proof fn reads_blocks(zone: Zone, domain: Text, entries: [Entry], address: Addr) {
  require are_blocks(entries)
  claim reading(zone, domain, entries, address, 0).end == first_match(entries, address)

  if entries.size > 0 { reads_blocks(zone, domain, entries[1..], address) }
}

proof fn matches_in_order(earlier: [Entry], later: [Entry], address: Addr) {
  claim first_match(earlier + later, address)
    == or_else(first_match(earlier, address), first_match(later, address))
}

proof fn matches_covered(entries: [Entry], blocks: [Block], qualifier: Qualifier, address: Addr) {
  require entries.size == blocks.size
  require every i in 0..blocks.size {
    entries[i].qualifier == qualifier and entries[i].target == :block(blocks[i])
  }

  claim first_match(entries, address)
    == if covers(blocks, address) { :matched(qualifier) } else { :unmatched }

  if blocks.size > 0 {
    matches_covered(entries[1..], blocks[1..], qualifier, address)
  }
}
