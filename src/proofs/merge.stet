part of merge

spec fn is_named(entries: [Entry], address: Addr) -> Bool {
  any entry in entries { entry.names(address) }
}

spec fn can_stand(whole: Entry, cells: Cells, rest: [Entry]) -> Bool {
  every address: Addr {
    if whole.names(address) {
      cells.has_settled(address) or gets_at_once(rest, address, whole.qualifier)
    }
  }
}

// Lists that begin alike can only differ for an address that no block there has.
proof fn differs_after(
  kept: [Entry],
  a: [Entry],
  b: [Entry],
  zone: Zone,
  domain: Text,
  address: Addr,
  limit: Int,
) {
  claim {
    left = limit - reading(zone, domain, kept, address, limit).lookups
    if is_named(kept, address)
        or reading(zone, domain, a, address, left) == reading(zone, domain, b, address, left) {
      reading(zone, domain, kept + a, address, limit)
        == reading(zone, domain, kept + b, address, limit)
    }
  }

  receiver.reads_in_order(zone, domain, kept, a, address, limit)
  receiver.reads_in_order(zone, domain, kept, b, address, limit)
  stops_if_named(kept, zone, domain, address, limit)
}

proof fn stops_if_named(entries: [Entry], zone: Zone, domain: Text, address: Addr, limit: Int) {
  claim if is_named(entries, address) {
    reading(zone, domain, entries, address, limit).end is not :unmatched
  }
}

proof fn reads_at_once(
  entries: [Entry],
  qualifier: Qualifier,
  zone: Zone,
  domain: Text,
  address: Addr,
  limit: Int,
) {
  claim if gets_at_once(entries, address, qualifier) {
    reading(zone, domain, entries, address, limit)
      == Reading { end: :matched(qualifier), lookups: 0 }
  }
}

proof fn drops(kept: [Entry], part: Entry, rest: [Entry]) {
  require part.target is :block(_) and any whole in kept { is_part(part, whole) }
  claim every zone: Zone {
    every domain: Text, address: Addr {
      every limit: Int {
        reading(zone, domain, kept + rest, address, limit)
          == reading(zone, domain, kept + ([part] + rest), address, limit)
      }
    }
  } by {
    differs_after(kept, rest, [part] + rest, zone, domain, address, limit)
  }
}

proof fn widens(kept: [Entry], part: Entry, whole: Entry, rest: [Entry]) {
  require part.target is :block(_) and is_part(part, whole)
  require every address: Addr {
    if whole != part and whole.names(address) {
      is_named(kept, address) or gets_at_once([part] + rest, address, whole.qualifier)
    }
  }

  claim every zone: Zone {
    every domain: Text, address: Addr {
      every limit: Int {
        reading(zone, domain, kept + [whole] + rest, address, limit)
          == reading(zone, domain, kept + ([part] + rest), address, limit)
      }
    }
  } by {
    left = limit - reading(zone, domain, kept, address, limit).lookups
    reads_at_once([part] + rest, whole.qualifier, zone, domain, address, left)
    differs_after(kept, [whole] + rest, [part] + rest, zone, domain, address, limit)
  }
}
