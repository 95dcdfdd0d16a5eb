// Shortens a list by writing out includes until the rest fit the lookup limit.
import addr { Addr }
import ./addresses { Block, is_between }
import ./policy { Entry, Zone }
import ./receiver { counting_limit, lookup_limit, reading }
import ./survey { Effort, TooMuchWork }
import ./write_out { Part, Unwritable, can_replace }

part proofs/shorten

// A domain that others include may want to leave them some lookups.
pub type Allowance = Int where 0 <= it <= lookup_limit

pub data Shortened { entries: List<Entry>, written_out: List<Entry> }

pub fn shorten(
  zone: Zone,
  original: [Entry],
  allowance: Allowance,
  edit effort: Effort,
) -> Shortened fails Unwritable | TooMuchWork {
  // A receiver, with its limit, ends where it would on the original with no limit.
  claim if succeeds {
    every address: Addr {
      every limit: Int {
        unlimited = reading(zone, original, address, limit).end
        if unlimited is not :gave_up or limit >= original.size * counting_limit {
          reading(zone, result.entries, address, 10).end == unlimited
        }
      }
    }
  }

  // No sender gets an error, or needs more lookups than were asked for.
  claim if succeeds {
    every address: Addr {
      found = reading(zone, result.entries, address, 10)
      found.end is :matched(_) | :unmatched and found.lookups <= allowance
    }
  }

  // It comes to an end, and unless the effort runs out, only refuses a list for a true reason.
  claim terminates
  claim if fails Unwritable(why) {
    any entry in policy.tried(original) { why.is_true_of(zone, entry) }
  }

  entries = policy.tried(original)
  var parts = List<Part>()
  for at, entry in entries {
    invariant parts.size == at
    invariant every i in 0..at { parts[i].entry == entries[i] and parts[i].is_sound(zone) }

    parts.push(write_out.part_for(zone, entry, edit effort))
  }

  costs = choose(parts, allowance)
  var joined = List<Entry>(), written_out = List<Entry>()
  for at, part in parts {
    invariant can_replace(zone, joined, costs[..at].sum(), entries[..at], at * counting_limit)

    is_kept = costs[at] == part.lookups
    if not is_kept { written_out.push(part.entry) }
    piece: List<Entry> = if is_kept { [part.entry] } else { part.written }
    proof joins(
      zone,
      joined,
      costs[..at].sum(),
      entries[..at],
      at * counting_limit,
      piece,
      costs[at],
      part.entry,
    )
    joined.append(piece)
  }

  short = without_repeats(zone, joined)
  prove every address: Addr {
    reading(zone, original, address, entries.size * counting_limit)
      == reading(zone, entries, address, entries.size * counting_limit)
  } by {
    ends_at_all(zone, original, address, entries.size * counting_limit)
  }

  proof holds_at_any_limit(zone, short, costs.sum(), original, entries.size * counting_limit)
  Shortened { entries: short, written_out }
}

// Returns what each part will cost: its lookups if it's kept, or 0 if it's written out. Each list
// that's copied can go stale, so this takes the include that saves the most. Once several would be
// enough, it takes the one with the fewest blocks.
fn choose(parts: [Part], allowance: Allowance) -> List<Size> {
  claim never panics except [prelude.Slice.sum]
  claim result.size == parts.size and result.sum() <= allowance
  claim every i in 0..parts.size { result[i] == 0 or result[i] == parts[i].lookups }
  claim if parts.sum(part => part.lookups) <= allowance {
    result == parts.map(part => part.lookups)
  }

  var costs: List<Size> = parts.map(part => part.lookups)
  loop {
    decreases costs.sum()

    excess = costs.sum(cost => Int(cost)) - allowance
    if excess <= 0 { return costs }

    merits = List.filled_by(parts.size, i => (min(costs[i], excess), -parts[i].written.size))
    costs[merits.find_max_by(merit => merit) else panic("something has the lookups")] = 0
  }
}

// Suppliers often share lists. A block that came earlier has already decided all of its addresses.
fn without_repeats(zone: Zone, entries: [Entry]) -> List<Entry> {
  claim every address: Addr {
    every limit: Int {
      reading(zone, result, address, limit) == reading(zone, entries, address, limit)
    }
  }

  var kept = List<Entry>(), seen = Set<Block>()
  for at, entry in entries {
    invariant every address: Addr {
      every limit: Int {
        reading(zone, kept, address, limit) == reading(zone, entries[..at], address, limit)
      }
    }

    invariant every block in seen {
      every address: Addr {
        every limit: Int {
          if is_between(address, block.first, block.last) {
            reading(zone, kept, address, limit).end is not :unmatched
          }
        }
      }
    }

    proof appends(zone, kept, entry)
    proof appends(zone, entries[..at], entry)
    prove entries[..at + 1] == entries[..at] + [entry]
    if entry.target is :block(block) {
      if seen.has(block) { continue }
      seen.add(block)
    }

    kept.push(entry)
  }

  kept
}

// The lists that the written-out entries were made from.
pub fn Shortened.sources(self, zone: Zone) -> List<Text> {
  policy.reachable(zone, policy.included(@written_out)).keys().filter(domain => zone.has(domain))
}
