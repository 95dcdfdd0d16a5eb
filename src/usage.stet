// How a list stands against the lookup limit, as callers are shown it.
import addr { Addr }
import json { Json }
import ./lookups { Zone }
import ./policy { Entry }
import ./receiver { Budget, is_sender, lookup_limit, reading }
import ./survey
import ./work { Effort, Timing }

pub data Usage {
  lookups: Int?,  // The most that any address needs. None if counting had to stop, as on a loop.
  is_over_limit: Bool,
  costliest_address: Addr,
}

pub Usage is Json { writes_null = true }

// The count is only left out if the costliest address really needs more than `up_to`.
pub spec fn Usage.is_exact(self, zone: Zone, domain: Text, entries: [Entry], up_to: Int) -> Bool {
  most = reading(zone, domain, entries, @costliest_address, up_to).lookups
  @is_over_limit == is_over_limit(zone, domain, entries)
    and (if @lookups is some(count) { count == most <= up_to } else { most > up_to })
    and is_sender(@costliest_address)
    and every address: Addr {
      if is_sender(address) {
        reading(zone, domain, entries, address, up_to).lookups <= most
      }
    }
}

pub fn measure(
  zone: Zone,
  domain: Text,
  entries: [Entry],
  up_to: Budget,
  edit effort: Effort<any Timing>,
) -> Usage {
  require up_to >= lookup_limit
  claim if succeeds { result.is_exact(zone, domain, entries, up_to) }

  found = survey.peak(zone, domain, entries, up_to, edit effort)
  prove every address: Addr {
    (reading(zone, domain, entries, address, 10).end is :gave_up)
      == (reading(zone, domain, entries, address, up_to).lookups > 10)
  } by {
    receiver.enough_is_enough(zone, domain, entries, address, 10, up_to)
    receiver.enough_is_enough(zone, domain, entries, address, up_to, 10)
  }

  Usage {
    lookups: if found.lookups <= up_to { found.lookups } else { none },
    is_over_limit: found.lookups > lookup_limit,
    costliest_address: found.address,
  }
}

// Receivers give up on some sender.
pub spec fn is_over_limit(zone: Zone, domain: Text, entries: [Entry]) -> Bool {
  any address: Addr {
    is_sender(address) and reading(zone, domain, entries, address, 10).end is :gave_up
  }
}
