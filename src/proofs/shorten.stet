part of shorten

spec fn decides(entries: [Entry], block: Block) -> Bool {
  every zone: Zone {
    every domain: Text, address: Addr {
      every limit: Int {
        if is_between(address, block.first, block.last) {
          reading(zone, domain, entries, address, limit).end is not :unmatched
        }
      }
    }
  }
}

// One more entry is read only by the addresses that the others leave unmatched.
proof fn appends(entries: [Entry], entry: Entry) {
  claim every zone: Zone {
    every domain: Text, address: Addr {
      every limit: Int {
        reading(zone, domain, entries + [entry], address, limit) == receiver.continued(
          zone,
          domain,
          reading(zone, domain, entries, address, limit),
          [entry],
          address,
          limit,
        )
      }
    }
  } by {
    receiver.reads_in_order(zone, domain, entries, [entry], address, limit)
  }
}

// Replacements can be put end to end, and their lookups add up.
proof fn joins(
  zone: Zone,
  domain: Text,
  short: [Entry],
  lookups: Int,
  original: [Entry],
  budget: Int,
  piece: [Entry],
  cost: Int,
  entry: Entry,
) {
  require can_replace(zone, domain, short, lookups, original, budget)
  require can_replace(zone, domain, piece, cost, [entry], counting_limit)
  claim can_replace(
    zone,
    domain,
    short + piece,
    lookups + cost,
    original + [entry],
    budget + counting_limit,
  )

  prove every address: Addr {
    end = reading(zone, domain, original + [entry], address, budget + counting_limit).end
    end is :matched(_) | :unmatched
      and reading(zone, domain, short + piece, address, lookups + cost).end == end
  } by {
    budgets_add(zone, domain, short, lookups, piece, cost, address)
    budgets_add(zone, domain, original, budget, [entry], counting_limit, address)
  }
}

proof fn budgets_add(
  zone: Zone,
  domain: Text,
  earlier: [Entry],
  budget: Int,
  later: [Entry],
  more: Int,
  address: Addr,
) {
  require budget >= 0 and more >= 0
  require reading(zone, domain, earlier, address, budget).end is not :gave_up
  require reading(zone, domain, later, address, more).end is not :gave_up
  claim reading(zone, domain, earlier + later, address, budget + more).end
    == match reading(zone, domain, earlier, address, budget).end {
      :unmatched => reading(zone, domain, later, address, more).end
      else => reading(zone, domain, earlier, address, budget).end
    }

  used = reading(zone, domain, earlier, address, budget).lookups
  receiver.reads_in_order(zone, domain, earlier, later, address, budget + more)
  receiver.enough_is_enough(zone, domain, earlier, address, budget, budget + more)
  receiver.enough_is_enough(zone, domain, later, address, more, budget + more - used)
}

// Nothing after `all` is read.
proof fn ends_at_all(zone: Zone, domain: Text, entries: [Entry], address: Addr, limit: Int) {
  claim reading(zone, domain, entries, address, limit)
    == reading(zone, domain, policy.tried(entries), address, limit)

  if entries.find_where(entry => entry.target is :block(block) and block.is_all()) is some(at) {
    receiver.reads_in_order(zone, domain, entries[..at], entries[at..], address, limit)
    receiver.reads_in_order(zone, domain, entries[..at], [entries[at]], address, limit)
    prove entries[..at + 1] == entries[..at] + [entries[at]]
  }
}

proof fn holds_at_any_limit(
  zone: Zone,
  domain: Text,
  short: [Entry],
  lookups: Int,
  original: [Entry],
  budget: Int,
) {
  require can_replace(zone, domain, short, lookups, original, budget) and lookups <= 10
  claim every address: Addr {
    reading(zone, domain, short, address, 10) == reading(zone, domain, short, address, lookups)
  } by {
    receiver.enough_is_enough(zone, domain, short, address, lookups, 10)
  }

  claim every address: Addr {
    every limit: Int {
      if reading(zone, domain, original, address, limit).end is not :gave_up or limit >= budget {
        reading(zone, domain, original, address, limit)
          == reading(zone, domain, original, address, budget)
      }
    }
  } by {
    receiver.enough_is_enough(zone, domain, original, address, budget, limit)
    receiver.enough_is_enough(zone, domain, original, address, limit, budget)
  }
}

// ## After other lists have changed

spec fn has_no_error(zone: Zone, domain: Text, entry: Entry) -> Bool {
  every address: Addr {
    reading(zone, domain, [entry], address, counting_limit).end is :matched(_) | :unmatched
  }
}

spec fn reads_alike(zone: Zone, later: Zone, domain: Text, entry: Entry) -> Bool {
  every address: Addr {
    reading(later, domain, [entry], address, counting_limit)
      == reading(zone, domain, [entry], address, counting_limit)
  }
}

proof fn refers_to_each(domain: Text, terms: [Entry], at: Int) {
  require 0 <= at < terms.size
  require every entry in terms { entry.target is not :block(_) }
  claim lookups.asked_by(domain, terms[at]) is some(lookup)
    and lookups.refers_to(domain, terms, lookup)

  if at > 0 { refers_to_each(domain, terms[1..], at - 1) }
}

proof fn depends_on_reached(
  zone: Zone,
  later: Zone,
  reached: Set<Lookup>,
  domain: Text,
  entry: Entry,
) {
  require lookups.is_closed(zone, lookup => reached.has(lookup))
  require lookups.asked_by(domain, entry) is some(asked) and reached.has(asked)
  require has_no_error(zone, domain, entry)
  require every lookup in reached {
    if zone.has(lookup) { agree_on(zone, later, lookup) }
  }

  claim reads_alike(zone, later, domain, entry)

  prove every address: Addr {
    reading(later, domain, [entry], address, counting_limit)
      == reading(zone, domain, [entry], address, counting_limit)
  } by {
    receiver.reads_only_inside(
      zone,
      later,
      lookup => reached.has(lookup),
      domain,
      [entry],
      address,
      counting_limit,
    )
  }
}

// A kept include is right whatever becomes of its list, and a written one while that reads the
// same.
proof fn extends_faithfully(
  zone: Zone,
  domain: Text,
  short: [Entry],
  original: [Entry],
  piece: [Entry],
  part: Part,
) {
  require part.is_sound(zone, domain) and (piece == [part.entry] or piece == part.written)
  claim every later: Zone {
    if is_faithful(later, domain, short, original)
        and (piece == [part.entry] or reads_alike(zone, later, domain, part.entry)) {
      is_faithful(later, domain, short + piece, original + [part.entry])
    }
  } by {
    if piece != [part.entry] { written_is_faithful(zone, later, domain, part) }
    joins_faithfully(later, domain, short, original, piece, [part.entry])
  }
}

proof fn written_is_faithful(zone: Zone, later: Zone, domain: Text, part: Part) {
  require part.is_sound(zone, domain) and reads_alike(zone, later, domain, part.entry)
  claim is_faithful(later, domain, part.written, [part.entry])

  prove every address: Addr {
    every limit: Int {
      keeps_up(later, domain, part.written, [part.entry], address, limit)
    }
  } by {
    needs_no_lists(zone, later, domain, part.written, address)
    receiver.enough_is_enough(later, domain, part.written, address, 0, limit)
    receiver.enough_is_enough(later, domain, [part.entry], address, limit, counting_limit)
    receiver.enough_is_enough(later, domain, [part.entry], address, counting_limit, limit)
  }
}

proof fn needs_no_lists(zone: Zone, later: Zone, domain: Text, entries: [Entry], address: Addr) {
  claim reading(later, domain, entries, address, 0) == reading(zone, domain, entries, address, 0)
}

proof fn joins_faithfully(
  zone: Zone,
  domain: Text,
  short: [Entry],
  original: [Entry],
  piece: [Entry],
  more: [Entry],
) {
  require is_faithful(zone, domain, short, original) and is_faithful(zone, domain, piece, more)
  claim is_faithful(zone, domain, short + piece, original + more)

  prove every address: Addr {
    every limit: Int {
      keeps_up(zone, domain, short + piece, original + more, address, limit)
    }
  } by {
    left = limit - reading(zone, domain, original, address, limit).lookups
    receiver.reads_in_order(zone, domain, short, piece, address, limit)
    receiver.reads_in_order(zone, domain, original, more, address, limit)
    receiver.enough_is_enough(
      zone,
      domain,
      piece,
      address,
      left,
      limit - reading(zone, domain, short, address, limit).lookups,
    )
  }
}
