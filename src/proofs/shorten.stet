part of shorten

// One more entry is read only by the addresses that the others leave unmatched.
proof fn appends(zone: Zone, entries: [Entry], entry: Entry) {
  claim every address: Addr {
    every limit: Int {
      reading(zone, entries + [entry], address, limit)
        == receiver.continued(zone, reading(zone, entries, address, limit), [entry], address, limit)
    }
  } by {
    receiver.reads_in_order(zone, entries, [entry], address, limit)
  }
}

// Replacements can be put end to end, and their lookups add up.
proof fn joins(
  zone: Zone,
  short: [Entry],
  lookups: Int,
  original: [Entry],
  budget: Int,
  piece: [Entry],
  cost: Int,
  entry: Entry,
) {
  require can_replace(zone, short, lookups, original, budget)
  require can_replace(zone, piece, cost, [entry], counting_limit)
  claim can_replace(
    zone,
    short + piece,
    lookups + cost,
    original + [entry],
    budget + counting_limit,
  )

  prove every address: Addr {
    end = reading(zone, original + [entry], address, budget + counting_limit).end
    end is :matched(_) | :unmatched
      and reading(zone, short + piece, address, lookups + cost).end == end
  } by {
    budgets_add(zone, short, lookups, piece, cost, address)
    budgets_add(zone, original, budget, [entry], counting_limit, address)
  }
}

proof fn budgets_add(
  zone: Zone,
  earlier: [Entry],
  budget: Int,
  later: [Entry],
  more: Int,
  address: Addr,
) {
  require budget >= 0 and more >= 0
  require reading(zone, earlier, address, budget).end is not :gave_up
  require reading(zone, later, address, more).end is not :gave_up
  claim reading(zone, earlier + later, address, budget + more).end
    == match reading(zone, earlier, address, budget).end {
      :unmatched => reading(zone, later, address, more).end
      else => reading(zone, earlier, address, budget).end
    }

  used = reading(zone, earlier, address, budget).lookups
  receiver.reads_in_order(zone, earlier, later, address, budget + more)
  receiver.enough_is_enough(zone, earlier, address, budget, budget + more)
  receiver.enough_is_enough(zone, later, address, more, budget + more - used)
}

// Nothing after `all` is read.
proof fn ends_at_all(zone: Zone, entries: [Entry], address: Addr, limit: Int) {
  claim reading(zone, entries, address, limit)
    == reading(zone, policy.tried(entries), address, limit)

  if entries.find_where(entry => entry.target is :block(block) and block.is_all()) is some(at) {
    receiver.reads_in_order(zone, entries[..at], entries[at..], address, limit)
    receiver.reads_in_order(zone, entries[..at], [entries[at]], address, limit)
    prove entries[..at + 1] == entries[..at] + [entries[at]]
  }
}

proof fn holds_at_any_limit(
  zone: Zone,
  short: [Entry],
  lookups: Int,
  original: [Entry],
  budget: Int,
) {
  require can_replace(zone, short, lookups, original, budget) and lookups <= 10
  claim every address: Addr {
    reading(zone, short, address, 10) == reading(zone, short, address, lookups)
  } by {
    receiver.enough_is_enough(zone, short, address, lookups, 10)
  }

  claim every address: Addr {
    every limit: Int {
      if reading(zone, original, address, limit).end is not :gave_up or limit >= budget {
        reading(zone, original, address, limit) == reading(zone, original, address, budget)
      }
    }
  } by {
    receiver.enough_is_enough(zone, original, address, budget, limit)
    receiver.enough_is_enough(zone, original, address, limit, budget)
  }
}
