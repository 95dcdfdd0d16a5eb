// Turns an include into entries that name its addresses directly. Copying its list's entries
// wouldn't do, since an address that the list refuses has to go on to the includer's next entry.
import addr { Addr }
import ./addresses { Block, covers, highest, is_between, lowest, position }
import ./policy { Domain, Entry, Qualifier, Zone }
import ./receiver { End, counting_limit, reading }
import ./survey { Effort }

// No list of addresses can stand for an error.
pub type Unwritable = missing(Domain) | endless(Domain)

// Some address really gets this error from the entry.
pub spec fn Unwritable.is_true_of(self, zone: Zone, entry: Entry) -> Bool {
  any address: Addr { @explains(entry, reading(zone, [entry], address, 1_000).end) }
}

spec fn Unwritable.explains(self, entry: Entry, end: End) -> Bool {
  match self {
    :missing(domain) => end == :missing(domain)
    :endless(domain) => end is :gave_up and entry.target == :include(domain)
  }
}

// With `lookups` to spend, `short` gives every address the end that `original` gives it with
// `budget`, and that's never an error.
pub spec fn can_replace(
  zone: Zone,
  short: [Entry],
  lookups: Int,
  original: [Entry],
  budget: Int,
) -> Bool {
  lookups >= 0 and budget >= 0 and every address: Addr {
    end = reading(zone, original, address, budget).end
    end is :matched(_) | :unmatched and reading(zone, short, address, lookups).end == end
  }
}

// An entry, the most lookups that it costs, and entries that do its job with none.
pub data Part { entry: Entry, lookups: Size, written: List<Entry> }

pub spec fn Part.is_sound(self, zone: Zone) -> Bool {
  can_replace(zone, [@entry], @lookups, [@entry], counting_limit)
    and can_replace(zone, @written, 0, [@entry], counting_limit)
    and (@lookups == 0 or @entry.target is :include(_))
}

pub fn part_for(zone: Zone, entry: Entry, edit effort: Effort) -> Part {
  claim if succeeds { result.entry == entry and result.is_sound(zone) }
  claim if fails Unwritable(why) { why.is_true_of(zone, entry) }

  :include(domain) = entry.target else return Part { entry, lookups: 0, written: [entry] }
  found = matches_of(zone, entry, domain, edit effort)
  written = entries_for(found.blocks, entry.qualifier)
  prove every address: Addr {
    reading(zone, written, address, 0).end == end_for(found.blocks, entry.qualifier, address)
  } by {
    reads_blocks(zone, written, found.blocks, entry.qualifier, address)
  }

  prove every address: Addr {
    reading(zone, [entry], address, found.lookups)
      == reading(zone, [entry], address, counting_limit)
  } by {
    receiver.enough_is_enough(zone, [entry], address, counting_limit, found.lookups)
  }

  Part { entry, lookups: found.lookups, written }
}

fn entries_for(blocks: [Block], qualifier: Qualifier) -> List<Entry> {
  blocks.map(block => Entry { qualifier, target: :block(block) })
}

spec fn end_for(blocks: [Block], qualifier: Qualifier, address: Addr) -> End {
  if covers(blocks, address) { :matched(qualifier) } else { :unmatched }
}

proof fn reads_blocks(
  zone: Zone,
  entries: [Entry],
  blocks: [Block],
  qualifier: Qualifier,
  address: Addr,
) {
  require entries.size == blocks.size
  require every i in 0..blocks.size {
    entries[i].qualifier == qualifier and entries[i].target == :block(blocks[i])
  }

  claim reading(zone, entries, address, 0).end == end_for(blocks, qualifier, address)

  if blocks.size > 0 {
    reads_blocks(zone, entries[1..], blocks[1..], qualifier, address)
  }
}

data Matches { blocks: List<Block>, lookups: Size }

// Finding a block takes about as long as trying this many entries.
const cost_of_block = 1_000

fn matches_of(zone: Zone, entry: Entry, domain: Domain, edit effort: Effort) -> Matches {
  proved require entry.target == :include(domain)
  claim if succeeds {
    every address: Addr {
      found = reading(zone, [entry], address, counting_limit)
      found.lookups <= result.lookups
        and found.end == end_for(result.blocks, entry.qualifier, address)
    }
  }

  claim if fails Unwritable(why) { why.is_true_of(zone, entry) }

  // The addresses from `start` up to `at` all match, and have no blocks yet.
  var blocks = List<Block>(), lookups: Size = 0, start = lowest, at = lowest
  loop {
    decreases position(highest) - position(at)
    invariant position(start) <= position(at)
    invariant every address: Addr {
      if covers(blocks, address) { position(address) < position(start) }
    }

    invariant every address: Addr {
      found = reading(zone, [entry], address, counting_limit)
      if position(address) < position(at) {
        found.lookups <= lookups
          and found.end
            == if position(address) < position(start) {
              end_for(blocks, entry.qualifier, address)
            } else {
              :matched(entry.qualifier)
            }
      }
    }

    span = survey.probe(zone, [entry], at, counting_limit, edit effort)
    is_match = match span.outcome.end {
      :matched(_) => true
      :unmatched => false
      :missing(name) => fail Unwritable.missing(name)
      :gave_up => fail Unwritable.endless(domain)
    }

    lookups = max(lookups, span.outcome.lookups)
    if not is_match and start != at {
      add_blocks(edit blocks, start, addresses.previous(at), edit effort)
    }

    if span.last == highest {
      if is_match { add_blocks(edit blocks, start, highest, edit effort) }
      return Matches { blocks, lookups }
    }

    at = addresses.next(span.last)
    if not is_match { start = at }
  }
}

fn add_blocks(edit blocks: List<Block>, first: Addr, last: Addr, edit effort: Effort) {
  require not addresses.is_before(last, first)
  claim if succeeds {
    every address: Addr {
      covers(blocks, address) == (covers(old blocks, address) or is_between(address, first, last))
    }
  }

  more = addresses.blocks_between(first, last)
  effort.spend(more.size * cost_of_block)
  blocks.append(more)
}
