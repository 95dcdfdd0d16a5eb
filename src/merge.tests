import random
import ./sent

fn merged_terms(terms: Str) -> Text {
  policy.format(merged(sent.read_record("v=spf1 {terms}"))).trim_prefix("v=spf1 ")
}

test "halves and inner blocks are merged, where the first of them stood" {
  expect merged_terms("ip6:2001:db8:1::/48 ip4:192.0.2.1 ip6:2001:db8::/48 ip6:2001:db8:1::25 -all")
    == "ip6:2001:db8::/47 ip4:192.0.2.1 -all"
  expect merged_terms("~ip4:0.0.0.0/1 ~ip4:128.0.0.0/1 ~ip6:::/0") == "~ip4:0.0.0.0/0 ~ip6:::/0"
  expect merged_terms("ip4:10.0.0.1 -ip4:10.0.1.0 ip4:10.0.0.0/24")
    == "ip4:10.0.0.0/24 -ip4:10.0.1.0"
}

test "a merge that would change a verdict isn't made" {
  terms = each(
    "ip4:10.0.0.0/25 -ip4:10.0.0.200 ip4:10.0.0.128/25",
    "ip4:10.0.0.0/25 ~ip4:10.0.0.0/8 ip4:10.0.0.128/25",
    "ip4:10.0.0.1 -ip4:10.0.0.2 ip4:10.0.0.0/24",
    "ip4:10.0.0.0/25 -include:b.test ip4:10.0.0.128/25",
    "ip4:10.0.0.0/25 include:b.test ip4:10.0.0.128/25",
    "ip4:10.0.0.1 mx ip4:10.0.0.0/24",
  )
  expect merged_terms(terms) == terms
}

test "whatever stands between them, a block is merged into an earlier one that it's inside" {
  expect merged_terms("ip4:10.0.0.0/24 -a -ip4:10.0.0.0/8 ip4:10.0.0.1")
    == "ip4:10.0.0.0/24 -a -ip4:10.0.0.0/8"
}

test "a block may move ahead of another verdict for addresses that are already decided" {
  expect merged_terms("ip4:10.0.0.0/25 -ip4:10.0.0.1 ip4:10.0.0.128/25")
    == "ip4:10.0.0.0/24 -ip4:10.0.0.1"
  expect merged_terms("-ip4:10.0.0.2 ip4:10.0.0.0/30 -ip4:10.0.0.3 ip4:10.0.0.4/30")
    == "-ip4:10.0.0.2 ip4:10.0.0.0/29 -ip4:10.0.0.3"
}

test "one merge can clear the way for another" {
  expect merged_terms("-ip4:10.0.0.4 ip4:10.0.0.0/30 -ip4:10.0.0.5 ip4:10.0.0.4/30")
    == "-ip4:10.0.0.4/31 ip4:10.0.0.0/29"
}

test "a block that can't join the first of its parts still takes in the later ones" {
  expect merged_terms("ip4:10.0.0.0 a ip4:10.0.0.2 ip4:10.0.0.1 ip4:10.0.0.3")
    == "ip4:10.0.0.0 a ip4:10.0.0.2/31 ip4:10.0.0.1"
  expect merged_terms("ip4:10.0.0.0 a ip4:10.0.0.2 ~ip4:10.0.1.0 ip4:10.0.0.0/24")
    == "ip4:10.0.0.0 a ip4:10.0.0.0/24 ~ip4:10.0.1.0"
}

test "no two halves are shorter than their whole" (base: Addr, bits: u8) {
  whole = addr.Net.new(base, bits) else return
  lower = addr.Net.new(whole.first, Int(bits) + 1) else return
  upper = addr.Net.new(whole.last(), Int(bits) + 1) else return
  halves = [upper, lower].map(half => Entry { qualifier: :pass, target: :block(Block.of(half)) })
  expect merged(halves) == [Entry { qualifier: :pass, target: :block(Block.of(whole)) }]
  expect policy.format(merged(halves)).size < policy.format(halves).size
}

// ## A slow model, which merges two blocks at a time

// Addresses 0 to 15 are IPv4, and 16 to 31 are IPv6. A term with no addresses is a lookup.
data Term { sign: Text, first: Int, size: Int }

fn Term.has(self, address: Int) -> Bool { @first <= address < @first + @size }

fn Term.holds(self, inner: Term) -> Bool {
  @sign == inner.sign and inner.size > 0 and @has(inner.first) and @size >= inner.size
}

fn Term.text(self) -> Text {
  if @size == 0 { return "{@sign}mx" }
  free_bits = @size.to_radix(2, 0).size - 1
  if @first < 16 { return "{@sign}ip4:10.0.0.{@first}/{32 - free_bits}" }
  "{@sign}ip6:2001:db8::{(@first - 16).to_radix(16, 0)}/{128 - free_bits}"
}

fn entries_of(terms: [Term]) -> List<Entry> {
  sent.read_record("v=spf1 {terms.map(term => term.text()).join(" ")}")
}

fn term_of(entry: Entry) -> Term {
  sign = entry.qualifier.sign
  :block(block) = entry.target else return Term { sign, first: 0, size: 0 }
  [first, last] = [block.first, block.last].map(address => match address {
    :v4(number) => Int(number % 16)
    :v6(_, low) => Int(low) + 16
  }) else panic("there are two")

  Term { sign, first, size: last - first + 1 }
}

// For each address, the lookups that it reaches and the sign of the block that then matches it.
fn fates(terms: [Term]) -> List<(Int, Text?)> {
  List.filled_by(32, address => {
    at = terms.find_where(term => term.has(address)) else terms.size
    (terms[..at].count(term => term.size == 0), terms.get(at).map(term => copy term.sign))
  })
}

fn whole_of(a: Term, b: Term) -> Term? {
  if a.holds(b) { return a }
  if b.holds(a) { return b }
  whole = Term { ..a, first: min(a.first, b.first), size: 2 * a.size }
  are_halves =
    a.size == b.size and 0 < a.size < 16 and whole.first % whole.size == 0 and whole.holds(b)
  if are_halves and whole.has(a.first) { whole } else { none }
}

// Every list that one merge can make of this one, whatever that does to its verdicts.
fn single_merges(terms: [Term]) -> List<List<Term>> {
  var found = List<List<Term>>()
  for i in 0..terms.size {
    for j in i + 1..terms.size {
      whole = whole_of(terms[i], terms[j]) else continue
      var next = copy terms
      next[i] = whole
      _ = next.remove(j)
      found.push(next)
    }
  }

  found
}

// The terms that are inside `whole` have all of its addresses.
fn is_filled_by(whole: Term, terms: [Term]) -> Bool {
  List
    .filled_by(whole.size, i => whole.first + i)
    .all(address => terms.any(term => whole.holds(term) and term.has(address)))
}

// Each of `short` can be made at the place of its first part, from terms that no earlier one took.
fn expect_made_of_parts(short: [Term], terms: [Term]) {
  var left = copy terms
  for whole in short {
    expect is_filled_by(whole, left) and (whole == left[0] or whole.holds(left[0]))
    _ = left.remove(0)
    left.retain(term => not whole.holds(term))
  }

  expect left.is_empty()
}

// These are crowded into few addresses, so that many blocks meet.
fn crowded_terms(edit rng: random.Rng) -> List<Term> {
  signs = ["", "-", "~"].first_items(1 + rng.below(3)).map(sign => Text(sign))
  space = [4, 8, 16, 32][rng.below(4)]
  List.filled_by(rng.below(20), _ => {
    size = [0, 1, 1, 1, 1, 1, 2, 2, 2, 4, 4, 8, 16][rng.below(13)]
    first = if size == 0 { 0 } else { rng.below(space) / size * size }
    Term { sign: signs[rng.below(signs.size)], first, size }
  })
}

test "merging goes as far as the verdicts allow, and never makes a record longer" (seed: u64) {
  var rng = random.new(seed)
  for _ in 0..20 {
    terms = crowded_terms(edit rng)
    entries = entries_of(terms)
    short = merged(entries).map(entry => term_of(entry))
    expect entries_of(short) == merged(entries)
    expect policy.format(merged(entries)).size <= policy.format(entries).size
    expect fates(short) == fates(terms)
    expect single_merges(short).all(next => fates(next) != fates(terms))
    expect_made_of_parts(short, terms)

    // Where making every merge changes no verdict, that's the answer.
    var fully = copy terms
    while single_merges(fully).first() is some(next) { fully = next }
    if fates(fully) == fates(terms) { expect short == fully }
  }
}
