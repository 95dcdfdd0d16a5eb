// Turns a term that needs lookups into entries that name its addresses directly. Copying an
// included list's entries wouldn't do, since an address that it refuses has to go on to the next
// entry.
import addr { Addr }
import ./addresses { Block, covers, highest, is_between, lowest, position }
import ./lookups { Lookup, Zone }
import ./policy { Domain, Entry, Qualifier }
import ./receiver { Budget, End, counting_limit, reading }
import ./survey
import ./work { Effort }

part proofs/write_out

// No list of addresses can stand for an error.
pub type Unwritable = missing(Lookup) | endless(Domain)

// Some address really gets this error from the entry.
pub spec fn Unwritable.is_true_of(self, zone: Zone, domain: Text, entry: Entry) -> Bool {
  any address: Addr {
    @explains(entry, reading(zone, domain, [entry], address, 1_000).end)
  }
}

spec fn Unwritable.explains(self, entry: Entry, end: End) -> Bool {
  match self {
    :missing(lookup) => end == :missing(lookup)
    :endless(domain) =>
      end is :gave_up and entry.target is :include(name) | :redirect(name) and name == domain
  }
}

// With `lookups` to spend, `short` gives every address the end that `original` gives it with
// `budget`, and that's never an error.
pub spec fn can_replace(
  zone: Zone,
  domain: Text,
  short: [Entry],
  lookups: Int,
  original: [Entry],
  budget: Int,
) -> Bool {
  lookups >= 0 and budget >= 0 and every address: Addr {
    end = reading(zone, domain, original, address, budget).end
    end is :matched(_) | :unmatched and reading(zone, domain, short, address, lookups).end == end
  }
}

// An entry, the most lookups that it costs, and entries that do its job with none.
pub data Part { entry: Entry, lookups: Size, written: List<Entry> }

pub spec fn Part.is_sound(self, zone: Zone, domain: Text) -> Bool {
  can_replace(zone, domain, [@entry], @lookups, [@entry], counting_limit)
    and can_replace(zone, domain, @written, 0, [@entry], counting_limit)
    and are_blocks(@written)
    and (@lookups == 0 or @entry.target is not :block(_))
}

pub spec fn are_blocks(entries: [Entry]) -> Bool {
  every entry in entries { entry.target is :block(_) }
}

pub fn part_for(zone: Zone, domain: Text, entry: Entry, edit effort: Effort) -> Part {
  claim if succeeds { result.entry == entry and result.is_sound(zone, domain) }
  claim if fails Unwritable(why) { why.is_true_of(zone, domain, entry) }

  if entry.target is :block(_) { return Part { entry, lookups: 0, written: [entry] } }

  closing = closing_qualifier(zone, [entry], counting_limit)
  var part = part_without(closing, zone, domain, entry, edit effort)
  if closing is some(qualifier) {
    last = Entry { qualifier, target: :block(Block.all()) }
    prove every address: Addr {
      first_match(part.written + [last], address)
        == or_else(first_match(part.written, address), :matched(qualifier))
    } by {
      matches_in_order(part.written, [last], address)
    }

    part.written.push(last)
  }

  prove every address: Addr {
    reading(zone, domain, part.written, address, 0).end
      == reading(zone, domain, [entry], address, counting_limit).end
  } by {
    reads_blocks(zone, domain, part.written, address)
  }

  prove every address: Addr {
    reading(zone, domain, [entry], address, part.lookups)
      == reading(zone, domain, [entry], address, counting_limit)
  } by {
    receiver.enough_is_enough(zone, domain, [entry], address, counting_limit, part.lookups)
  }

  part
}

// The qualifier of the `all` that these entries end in, through any redirects. Naming each address
// that gets that far would take about a hundred blocks for each IPv6 sender that doesn't.
fn closing_qualifier(zone: Zone, entries: [Entry], budget: Budget) -> Qualifier? {
  decreases budget
  claim terminates
  claim if result is not none { leaves_nobody(zone, entries) }

  for at, entry in entries {
    invariant if leaves_nobody(zone, entries[at..]) { leaves_nobody(zone, entries) }

    if entry.target is :block(block) and block.is_all() { return entry.qualifier }
    if entry.target is :redirect(name) and budget > 0 {
      // allow(deep-input): each level takes one lookup of the budget.
      return closing_qualifier(zone, try zone.lists.get(name), budget - 1)
    }
  }

  none
}

// Writes out the addresses that the entry matches, apart from those that it gives `closing`.
fn part_without(
  closing: Qualifier?,
  zone: Zone,
  domain: Text,
  entry: Entry,
  edit effort: Effort,
) -> Part {
  claim if succeeds {
    result.entry == entry and are_blocks(result.written) and every address: Addr {
      found = reading(zone, domain, [entry], address, counting_limit)
      found.lookups <= result.lookups
        and is_written(found.end, first_match(result.written, address), closing)
    }
  }

  claim if fails Unwritable(why) { why.is_true_of(zone, domain, entry) }

  // The addresses from `start` up to `at` are all to be written with `pending`, unless that's none.
  var written = List<Entry>(), lookups: Size = 0
  var pending: Qualifier? = none, start = lowest, at = lowest
  loop {
    decreases position(highest) - position(at)
    invariant position(start) <= position(at) and are_blocks(written)
    invariant every address: Addr {
      if position(start) <= position(address) { first_match(written, address) is :unmatched }
    }

    invariant every address: Addr {
      found = reading(zone, domain, [entry], address, counting_limit)
      if position(address) < position(at) {
        found.lookups <= lookups
          and is_written(
            found.end,
            if position(address) < position(start) {
              first_match(written, address)
            } else {
              end_for(pending)
            },
            closing,
          )
      }
    }

    span = survey.probe(zone, domain, [entry], at, counting_limit, edit effort)
    wanted: Qualifier? = match span.outcome.end {
      :matched(qualifier) if closing != qualifier => qualifier
      :matched(_) | :unmatched => none
      :missing(absent) => fail Unwritable.missing(absent)
      :gave_up => {
        :include(name) | :redirect(name) = entry.target else panic("no other term leads to a list")
        fail Unwritable.endless(name)
      }
    }

    lookups = max(lookups, span.outcome.lookups)
    if wanted != pending {
      if pending is some(qualifier) {
        add_blocks(edit written, qualifier, start, addresses.previous(at), edit effort)
      }

      pending = wanted
      start = at
    }

    if span.last == highest {
      if pending is some(qualifier) {
        add_blocks(edit written, qualifier, start, highest, edit effort)
      }

      return Part { entry, lookups, written }
    }

    at = addresses.next(span.last)
  }
}

// Finding a block takes about as long as trying this many entries.
const cost_of_block = 1_000

fn add_blocks(
  edit written: List<Entry>,
  qualifier: Qualifier,
  first: Addr,
  last: Addr,
  edit effort: Effort,
) {
  require not addresses.is_before(last, first)
  claim if succeeds and are_blocks(old written) { are_blocks(written) }
  claim if succeeds {
    every address: Addr {
      first_match(written, address) == or_else(
        first_match(old written, address),
        if is_between(address, first, last) { :matched(qualifier) } else { :unmatched },
      )
    }
  }

  blocks = addresses.blocks_between(first, last)
  effort.spend(blocks.size * cost_of_block)
  more = blocks.map(block => Entry { qualifier, target: :block(block) })
  prove every address: Addr {
    first_match(written + more, address) == or_else(
      first_match(written, address),
      if covers(blocks, address) { :matched(qualifier) } else { :unmatched },
    )
  } by {
    matches_in_order(written, more, address)
    matches_covered(more, blocks, qualifier, address)
  }

  written.append(more)
}
