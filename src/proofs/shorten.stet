part of shorten

spec fn are_equivalent(a: [Entry], b: [Entry]) -> Bool {
  every zone: Zone {
    every address: Addr {
      every limit: Int {
        reading(zone, a, address, limit) == reading(zone, b, address, limit)
      }
    }
  }
}

spec fn decides(entries: [Entry], block: Block) -> Bool {
  every zone: Zone {
    every address: Addr {
      every limit: Int {
        if is_between(address, block.first, block.last) {
          reading(zone, entries, address, limit).end is not :unmatched
        }
      }
    }
  }
}

// One more entry is read only by the addresses that the others leave unmatched.
proof fn appends(entries: [Entry], entry: Entry) {
  claim every zone: Zone {
    every address: Addr {
      every limit: Int {
        reading(zone, entries + [entry], address, limit) == receiver.continued(
          zone,
          reading(zone, entries, address, limit),
          [entry],
          address,
          limit,
        )
      }
    }
  } by {
    receiver.reads_in_order(zone, entries, [entry], address, limit)
  }
}

// Replacements can be put end to end, and their lookups add up.
proof fn joins(
  zone: Zone,
  short: [Entry],
  lookups: Int,
  original: [Entry],
  budget: Int,
  piece: [Entry],
  cost: Int,
  entry: Entry,
) {
  require can_replace(zone, short, lookups, original, budget)
  require can_replace(zone, piece, cost, [entry], counting_limit)
  claim can_replace(
    zone,
    short + piece,
    lookups + cost,
    original + [entry],
    budget + counting_limit,
  )

  prove every address: Addr {
    end = reading(zone, original + [entry], address, budget + counting_limit).end
    end is :matched(_) | :unmatched
      and reading(zone, short + piece, address, lookups + cost).end == end
  } by {
    budgets_add(zone, short, lookups, piece, cost, address)
    budgets_add(zone, original, budget, [entry], counting_limit, address)
  }
}

proof fn budgets_add(
  zone: Zone,
  earlier: [Entry],
  budget: Int,
  later: [Entry],
  more: Int,
  address: Addr,
) {
  require budget >= 0 and more >= 0
  require reading(zone, earlier, address, budget).end is not :gave_up
  require reading(zone, later, address, more).end is not :gave_up
  claim reading(zone, earlier + later, address, budget + more).end
    == match reading(zone, earlier, address, budget).end {
      :unmatched => reading(zone, later, address, more).end
      else => reading(zone, earlier, address, budget).end
    }

  used = reading(zone, earlier, address, budget).lookups
  receiver.reads_in_order(zone, earlier, later, address, budget + more)
  receiver.enough_is_enough(zone, earlier, address, budget, budget + more)
  receiver.enough_is_enough(zone, later, address, more, budget + more - used)
}

// Nothing after `all` is read.
proof fn ends_at_all(zone: Zone, entries: [Entry], address: Addr, limit: Int) {
  claim reading(zone, entries, address, limit)
    == reading(zone, policy.tried(entries), address, limit)

  if entries.find_where(entry => entry.target is :block(block) and block.is_all()) is some(at) {
    receiver.reads_in_order(zone, entries[..at], entries[at..], address, limit)
    receiver.reads_in_order(zone, entries[..at], [entries[at]], address, limit)
    prove entries[..at + 1] == entries[..at] + [entries[at]]
  }
}

proof fn holds_at_any_limit(
  zone: Zone,
  short: [Entry],
  lookups: Int,
  original: [Entry],
  budget: Int,
) {
  require can_replace(zone, short, lookups, original, budget) and lookups <= 10
  claim every address: Addr {
    reading(zone, short, address, 10) == reading(zone, short, address, lookups)
  } by {
    receiver.enough_is_enough(zone, short, address, lookups, 10)
  }

  claim every address: Addr {
    every limit: Int {
      if reading(zone, original, address, limit).end is not :gave_up or limit >= budget {
        reading(zone, original, address, limit) == reading(zone, original, address, budget)
      }
    }
  } by {
    receiver.enough_is_enough(zone, original, address, budget, limit)
    receiver.enough_is_enough(zone, original, address, limit, budget)
  }
}

// ## After other lists have changed

spec fn has_no_error(zone: Zone, entry: Entry) -> Bool {
  every address: Addr {
    reading(zone, [entry], address, counting_limit).end is :matched(_) | :unmatched
  }
}

spec fn reads_alike(zone: Zone, later: Zone, entry: Entry) -> Bool {
  every address: Addr {
    reading(later, [entry], address, counting_limit)
      == reading(zone, [entry], address, counting_limit)
  }
}

proof fn refers_to_each(includes: [Entry], at: Int) {
  require 0 <= at < includes.size
  require every entry in includes { entry.target is :include(_) }
  claim includes[at].target is :include(domain) and policy.refers_to(includes, domain)

  if at > 0 { refers_to_each(includes[1..], at - 1) }
}

proof fn depends_on_reached(zone: Zone, later: Zone, reached: Set<Text>, entry: Entry) {
  require policy.is_closed(zone, domain => reached.has(domain))
  require entry.target is :include(name) and reached.has(name) and has_no_error(zone, entry)
  require every domain in reached {
    if zone.has(domain) { later.get(domain) == zone.get(domain) }
  }

  claim reads_alike(zone, later, entry)

  prove every address: Addr {
    reading(later, [entry], address, counting_limit)
      == reading(zone, [entry], address, counting_limit)
  } by {
    receiver.reads_only_inside(
      zone,
      later,
      domain => reached.has(domain),
      [entry],
      address,
      counting_limit,
    )
  }
}

// A kept include is right whatever becomes of its list, and a written one while that reads the
// same.
proof fn extends_faithfully(
  zone: Zone,
  short: [Entry],
  original: [Entry],
  piece: [Entry],
  part: Part,
) {
  require part.is_sound(zone) and (piece == [part.entry] or piece == part.written)
  claim every later: Zone {
    if is_faithful(later, short, original)
        and (piece == [part.entry] or reads_alike(zone, later, part.entry)) {
      is_faithful(later, short + piece, original + [part.entry])
    }
  } by {
    if piece != [part.entry] { written_is_faithful(zone, later, part) }
    joins_faithfully(later, short, original, piece, [part.entry])
  }
}

proof fn written_is_faithful(zone: Zone, later: Zone, part: Part) {
  require part.is_sound(zone) and reads_alike(zone, later, part.entry)
  claim is_faithful(later, part.written, [part.entry])

  prove every address: Addr {
    every limit: Int { keeps_up(later, part.written, [part.entry], address, limit) }
  } by {
    needs_no_lists(zone, later, part.written, address)
    receiver.enough_is_enough(later, part.written, address, 0, limit)
    receiver.enough_is_enough(later, [part.entry], address, limit, counting_limit)
    receiver.enough_is_enough(later, [part.entry], address, counting_limit, limit)
  }
}

proof fn needs_no_lists(zone: Zone, later: Zone, entries: [Entry], address: Addr) {
  claim reading(later, entries, address, 0) == reading(zone, entries, address, 0)
}

proof fn joins_faithfully(
  zone: Zone,
  short: [Entry],
  original: [Entry],
  piece: [Entry],
  more: [Entry],
) {
  require is_faithful(zone, short, original) and is_faithful(zone, piece, more)
  claim is_faithful(zone, short + piece, original + more)

  prove every address: Addr {
    every limit: Int {
      keeps_up(zone, short + piece, original + more, address, limit)
    }
  } by {
    left = limit - reading(zone, original, address, limit).lookups
    receiver.reads_in_order(zone, short, piece, address, limit)
    receiver.reads_in_order(zone, original, more, address, limit)
    receiver.enough_is_enough(
      zone,
      piece,
      address,
      left,
      limit - reading(zone, short, address, limit).lookups,
    )
  }
}
