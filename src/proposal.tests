import ./access { PolicyRow }
import ./policy { Entry }
import ./samples { zone_of }
import ./sent
import ./work { Effort }

type Few = Int where 1 <= it <= 3

// A group of holes takes about 8,000 bytes to write out. No two suppliers share an address.
type Groups = Int where 0 <= it <= 8
data Supplier { lookups: Few, repeats: Few, hole_groups: Groups }

fn shop_with(suppliers: [Supplier]) -> Fetched {
  var zone = zone_of([("leaf.test", "-all")]), shop = "v=spf1"
  for i, supplier in suppliers {
    holes =
      List.filled_by(3 * supplier.hole_groups, hole => "-ip6:200{i}:{hole}:1:1:1:1:1:1").join(" ")
    leaves = "include:leaf.test ".repeat(supplier.lookups - 1)
    zone.lists["s{i}.test"] = sent.read_record("v=spf1 {leaves} {holes} ip6:200{i}::/16")
    shop.add(" include:s{i}.test".repeat(supplier.repeats))
  }

  zone.lists["shop.test"] = sent.read_record(shop)
  as_fetched(zone)
}

fn as_fetched(take zone: Zone) -> Fetched {
  var rows = Map<Text, PolicyRow>()
  for domain, list in zone.lists {
    rows[domain] = PolicyRow { domain, record: policy.format(list), revision: 1 }
  }

  Fetched { zone, rows }
}

test "a list is only too long to shorten if every choice of includes is" (
  suppliers: [Supplier; 4],
  allowance: Allowance,
) {
  fetched = shop_with(suppliers)
  var effort = work.untimed()
  includes = List.filled_by(4, i => Entry { qualifier: :pass, target: :include("s{i}.test") })
  written =
    includes.map(entry => write_out.part_for(fetched.zone, "shop.test", entry, edit effort).written)

  var is_possible = false
  for kept in 0..16 {
    var short = List<Entry>(), lookups = 0
    for i, supplier in suppliers {
      if (kept >> i) & 1 == 0 {
        short.extend(written[i])
      } else {
        short.grow_by(supplier.repeats, includes[i])
        lookups += supplier.repeats * supplier.lookups
      }
    }

    if lookups <= allowance and policy.format(short).size <= 60_000 { is_possible = true }
  }

  if is_possible {
    expect proposal_for(fetched, "shop.test", allowance).record.size <= 60_000
  } else {
    expect proposal_for(fetched, "shop.test", allowance) fails error.Error { status: 422, .. }
  }
}

fn every_other(first: Int, count: Int) -> Text {
  List.filled_by(count, i => "ip4:10.0.{i / 128}.{i % 128 * 2 + first}").join(" ")
}

// The first choice writes out odd.test, and is then too long until it's merged with the shop's own
// addresses. The second keeps odd.test.
fn shorten_interleaved(
  even_count: Int,
  odd_count: Int,
  take effort: Effort = work.untimed(),
) -> Shortened {
  zone = zone_of([
    ("leaf.test", "-all"),
    ("odd.test", "include:leaf.test {every_other(1, odd_count)}"),
    (
      "shop.test",
      "{every_other(0, even_count)} include:odd.test include:leaf.test include:leaf.test",
    ),
  ])
  best_record(zone, "shop.test", zone.lists["shop.test"], 2, edit effort)
}

test "the usual terms are written out if their record fits once it's merged" {
  // The smaller effort isn't enough to try the second choice.
  found = shorten_interleaved(2048, 2048, work.untimed(each(500_000_000, 15_000_000)))
  expect found.unmerged_bytes > 60_000
  expect policy.format(found.entries)
    == "v=spf1 ip4:10.0.0.0/20 include:leaf.test include:leaf.test"
}

test "merging doesn't let a longer record take the place of a shorter one" {
  expect policy.format(shorten_interleaved(512, 3700).entries)
    == "v=spf1 {every_other(0, 512)} include:odd.test"
}

// Each supplier has some hundreds of addresses, at every fourth place in one range. So they merge
// and fit if all four are written out, and any that's kept leaves gaps in the others.
type Hundreds = Int where 7 <= it <= 8

fn shop_sharing(suppliers: [(Few, Hundreds); 4]) -> Fetched {
  var zone = zone_of([("leaf.test", "-all")]), shop = "v=spf1"
  for place, (lookups, hundreds) in suppliers {
    leaves = "include:leaf.test ".repeat(lookups - 1)
    addresses = List.filled_by(
      100 * hundreds,
      i => "ip6:1111:2222:3333:4444:5555:6666:7777:{(4 * i + place).hex(4)}",
    )
    zone.lists["s{place}.test"] = sent.read_record("v=spf1 {leaves} {addresses.join(" ")}")
    shop.add(" include:s{place}.test")
  }

  zone.lists["shop.test"] = sent.read_record(shop)
  as_fetched(zone)
}

test "a list that fits with no lookups isn't refused when it's allowed more" (
  suppliers: [(Few, Hundreds); 4],
  allowance: Allowance,
) {
  set_time_limit(120s)
  made = proposal_for(shop_sharing(suppliers), "shop.test", allowance)
  expect made.record.size <= 60_000 and made.max_lookups == allowance
}
