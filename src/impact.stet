// Which domains an edit pushes over the lookup limit.
import json { Json }
import ./policy { Zone }
import ./survey { Effort }
import ./usage { Usage, is_over_limit }

// One edit can affect many thousands of domains, so each is counted less far than when it's asked
// about alone. Whether it's over the limit is exact either way.
const counting_limit = 30

// `before` is none for a domain that had no list.
pub data Warning { domain: Text, before: Usage?, after: Usage }
pub Warning is Json { writes_null = true }

spec fn is_pushed_over(before: Zone, after: Zone, domain: Text) -> Bool {
  after.get(domain) is some(list)
    and is_over_limit(after, list)
    and not (before.get(domain) is some(earlier) and is_over_limit(before, earlier))
}

spec fn Warning.has_exact_counts(self, before: Zone, after: Zone) -> Bool {
  after.get(@domain) is some(list)
    and @after.is_exact(after, list, 30)
    and match before.get(@domain) {
      some(earlier) => @before is some(counted) and counted.is_exact(before, earlier, 30)
      none => @before is none
    }
}

pub fn warnings(before: Zone, after: Zone, edit effort: Effort) -> List<Warning> {
  claim if succeeds {
    every domain: Text {
      result.any(warning => warning.domain == domain) == is_pushed_over(before, after, domain)
    }
  }

  claim if succeeds {
    every warning in result { warning.has_exact_counts(before, after) }
  }

  var found = List<Warning>()
  for domain, list in after {
    now = usage.measure(after, list, counting_limit, edit effort)
    if not now.is_over_limit { continue }

    earlier: Usage? = if before.get(domain) is some(old_list) {
      usage.measure(before, old_list, counting_limit, edit effort)
    } else {
      none
    }

    if not (earlier?.is_over_limit else false) {
      found.push(Warning { domain, before: earlier, after: now })
    }
  }

  found.sorted_by(warning => warning.domain[..])
}
