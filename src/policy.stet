// A domain's ordered list of senders, and its text as an SPF record. `parse_saved` reads what
// `format` wrote. What staff send is read by src/sent.stet.
import addr { Addr, Net }
import ./addresses { Block, Ip4Length, Ip6Length, Lengths }

part proofs/policy

// Each domain has one spelling: in lower case, with no final dot.
pub type Domain = Text where is_domain(it)

const label_characters = ascii_set("abcdefghijklmnopqrstuvwxyz0123456789-_")

fn is_domain(name: Str) -> Bool {
  name.size <= 253
    and name.has('.')
    and name.split('.').all(label => 1 <= label.size <= 63)
    and name.bytes.all(byte => byte == '.' or label_characters.has(byte))
}

pub fn read_domain(name: Str) -> Domain? { Domain.of(name.trim_suffix(".").lower_ascii()) }

// What an entry says of the addresses that it matches.
pub table Qualifier | sign: Str {
  pass              | ""
  fail              | "-"
  softfail          | "~"
  neutral           | "?"
}

// An `a` or an `mx`. With no name, it means the domain whose list it's written in.
pub data HostTerm { is_mx: Bool, name: Domain?, lengths: Lengths }

// A redirect is kept as the list's last entry, with no sign. So after an `all`, it's never tried.
pub type Target = block(Block) | include(Domain) | redirect(Domain) | host(HostTerm)
pub data Entry { qualifier: Qualifier, target: Target }

pub spec fn Entry.names(self, address: Addr) -> Bool {
  @target is :block(block) and addresses.is_between(address, block.first, block.last)
}

// A receiver never tries what comes after `all`.
pub fn tried(entries: [Entry]) -> [Entry] {
  at = entries.find_where(entry => entry.target is :block(block) and block.is_all())
    else return entries
  entries[..at + 1]
}

pub table Flaw  | message: Literal {
  no_version    | "a record has to begin with v=spf1"
  bad_character | "a record has to be one line of printable ASCII and plain spaces"
  bad_quotes    | "a record's quoted pieces have to be closed, with just spaces between them"
  bad_network   | "a term has a malformed address or prefix length"
  bad_domain    | "a term has a malformed domain"
  bad_redirect  | "a record can have one redirect, with no qualifier"
  second_exp    | "a record can have one exp"
  unsupported   | "only ip4, ip6, a, mx, include, redirect and all can be traced"
}

pub data BadRecord { flaw: Flaw, term: Text }

const version: Str = "v=spf1"

// Reads a record that the service wrote. It applies none of the rules for what's sent, so a record
// still opens if those have since become stricter.
pub fn parse_saved(record: Str) -> List<Entry> {
  claim every entries: List<Entry> {
    if spells(record, entries) and is_in_order(entries) { succeeds and result == entries }
  }

  claim if succeeds { is_in_order(result) }

  terms = record.words().list()
  check_version(terms)

  var entries = List<Entry>()
  entries.reserve(terms.size - 1)
  for at, term in terms[1..] {
    invariant entries.size == at and is_in_order(entries)
    invariant at == terms.size - 1 or has_no_redirect(entries)
    invariant every listed: List<Entry> {
      if spells(record, listed) and is_in_order(listed) { entries == listed[..at] }
    }

    entry = parse_entry(term)
    if entry.target is :redirect(_) and at != terms.size - 2 {
      fail BadRecord { flaw: :bad_redirect, term }
    }

    entries.push(entry)
  }

  entries
}

pub fn check_version(terms: [Str]) {
  first = terms.first() else ""
  if not first.equals_no_case_ascii(version) { fail BadRecord { flaw: :no_version, term: first } }
}

pub fn parse_entry(term: Str) -> Entry {
  claim every entry: Entry {
    if term == spelling(entry) and is_in_order([entry]) { succeeds and result == entry }
  }

  claim if succeeds and result.target is :redirect(_) { result.qualifier == :pass }

  (qualifier, rest) = cut_qualifier(term)
  target = parse_target(rest) catch flaw { fail BadRecord { flaw, term } }
  if target is :redirect(_) and rest.size != term.size {
    fail BadRecord { flaw: :bad_redirect, term }
  }

  Entry { qualifier, target }
}

fn parse_target(written: Str) -> Target fails Flaw {
  claim every target: Target {
    if written == mechanism(target) { succeeds and result == target }
  }

  (modifier, given) = written.cut('=')
  prove every target: Target {
    if written == mechanism(target) {
      if target is :redirect(domain) {
        modifier == "redirect" and given is some(text) and read_domain(text) == some(domain)
      } else {
        given is none
      }
    }
  } by {
    only_redirect_has_equals(target)
    if target is :redirect(domain) { domain_reads_back(domain) }
  }

  if given is some(text) and modifier.equals_no_case_ascii("redirect") {
    return :redirect(read_domain(text) else fail Flaw.bad_domain)
  }

  (name, value) = written.cut(':')
  prove every target: Target {
    if written == mechanism(target) { names(name, value, target) }
  } by {
    mechanism_reads_back(written, target)
  }

  match (name.lower_ascii()[..], value) {
    ("all", none) => :block(Block.all())
    ("ip4", some(text)) if parse_network(text) is some(network) and network.first is :v4(_) =>
      :block(Block.of(network))
    ("ip6", some(text)) if parse_network(text) is some(network) and network.first is :v6(_, _) =>
      :block(Block.of(network))
    ("ip4" | "ip6", _) => fail Flaw.bad_network
    ("include", some(text)) if read_domain(text) is some(domain) => :include(domain)
    ("include", _) => fail Flaw.bad_domain
    else => :host(parse_host_term(written))
  }
}

fn parse_host_term(text: Str) -> HostTerm fails Flaw {
  claim every wanted: HostTerm {
    if text == host_mechanism(wanted) { succeeds and result == wanted }
  }

  (head, lengths) = text.cut('/')
  prove every wanted: HostTerm {
    if text == host_mechanism(wanted) {
      head == host_head(wanted)
        and if lengths is some(given) {
          "/" + given == dual_cidr(wanted.lengths)
        } else {
          wanted.lengths == Lengths {}
        }
    }
  }

  (kind, name) = head.cut(':')
  prove every wanted: HostTerm {
    if text == host_mechanism(wanted) {
      kind == (if wanted.is_mx { "mx" } else { "a" })
        and if name is some(given) {
          wanted.name is some(domain) and read_domain(given) == some(domain)
        } else {
          wanted.name is none
        }
    }
  } by {
    if wanted.name is some(domain) { domain_reads_back(domain) }
  }

  is_mx = match kind.lower_ascii()[..] {
    "a" => false
    "mx" => true
    else => fail Flaw.unsupported
  }

  var term = HostTerm { is_mx, name: none, lengths: Lengths {} }
  if name is some(given) { term.name = read_domain(given) else fail Flaw.bad_domain }
  if lengths is some(given) {
    term.lengths = parse_lengths(given) else fail Flaw.bad_network
  }

  term
}

// Reads what follows the first slash of /24, //64 or /24//64.
fn parse_lengths(text: Str) -> Lengths? {
  claim every wanted: Lengths {
    if "/" + text == dual_cidr(wanted) { result == some(wanted) }
  } by {
    length_is_digits(wanted.ip4)
    length_is_digits(wanted.ip6)
  }

  if text.strip_prefix("/") is some(ip6) {
    return Lengths { ip6: try Ip6Length.of(try parse_length(ip6)) }
  }

  (first, more) = text.cut('/')
  ip4 = try Ip4Length.of(try parse_length(first))
  rest = more else return Lengths { ip4 }
  Lengths { ip4, ip6: try Ip6Length.of(try parse_length(try rest.strip_prefix("/"))) }
}

// A length has no sign and no leading zero (RFC 7208, section 5.6).
fn parse_length(text: Str) -> Int? {
  claim every wanted in 0..=128 {
    if text == signed_decimal(wanted) { result == some(wanted) }
  }

  length = try text.to_int()
  if text == "{length}" { length } else { none }
}

fn cut_qualifier(term: Str) -> (Qualifier, Str) {
  if term.strip_prefix("-") is some(rest) { return (:fail, rest) }
  if term.strip_prefix("~") is some(rest) { return (:softfail, rest) }
  if term.strip_prefix("?") is some(rest) { return (:neutral, rest) }
  (:pass, term.trim_prefix("+"))
}

// Receivers ignore the bits after the prefix, so 10.1.2.3/8 is 10.0.0.0/8.
fn parse_network(text: Str) -> Net? {
  if text.has('/') { return addr.parse_net_masked(text) }
  address = try addr.parse(text)
  Net.new(address, if address is :v4(_) { 32 } else { 128 })
}

// Equal lists get the same text, however they were spelled.
pub fn format(entries: [Entry]) -> Text {
  claim spells(result, entries)

  var record = copy version
  for at, entry in entries {
    proof adds_term(record, entries[..at], entry)
    record.add(" {entry.term()}")
  }

  record
}

// Lists are saved and published as text, so what's proved of their entries has to survive that.
pub proof fn record_reads_back(entries: [Entry]) {
  require is_in_order(entries)
  claim parse_saved(format(entries)) == entries
}

// Only the last entry may be a redirect, and then it has no sign.
pub spec fn is_in_order(entries: [Entry]) -> Bool {
  every i, entry in entries {
    if entry.target is :redirect(_) { i == entries.size - 1 and entry.qualifier == :pass }
  }
}

pub spec fn has_no_redirect(entries: [Entry]) -> Bool {
  every entry in entries { entry.target is not :redirect(_) }
}

// The same test, for code to run. A list that `parse_saved` returned always passes it.
pub fn has_redirect_last(entries: [Entry]) -> Bool {
  claim result == is_in_order(entries)

  at = entries.find_where(entry => entry.target is :redirect(_)) else return true
  at == entries.size - 1 and entries[at].qualifier == :pass
}

pub fn Entry.term(self) -> Text {
  claim result == spelling(self)

  match @target {
    :include(domain) => "{@qualifier.sign}include:{domain}"
    :redirect(domain) => "{@qualifier.sign}redirect={domain}"
    :host(term) => "{@qualifier.sign}{term.text()}"
    :block(block) => {
      network = block.network else return "{@qualifier.sign}all"
      kind = if block.first is :v4(_) { "ip4" } else { "ip6" }
      if block.first == block.last { return "{@qualifier.sign}{kind}:{block.first}" }
      "{@qualifier.sign}{kind}:{network}"
    }
  }
}

fn HostTerm.text(self) -> Text {
  claim result == host_mechanism(self)

  var text: Text = if @is_mx { "mx" } else { "a" }
  if @name is some(name) { text.add(":{name}") }
  if @lengths.ip4 != 32 { text.add("/{@lengths.ip4}") }
  if @lengths.ip6 != 128 { text.add("//{@lengths.ip6}") }
  text
}

// The record has the version and then just these entries, in order.
pub spec fn spells(record: [u8], entries: [Entry]) -> Bool {
  words = record.word_list()
  words.size == entries.size + 1
    and words[0] == "v=spf1"
    and every i, entry in entries { words[i + 1] == spelling(entry) }
}

// An entry as RFC 7208 writes it.
pub spec fn spelling(entry: Entry) -> [u8] { entry.qualifier.sign + mechanism(entry.target) }

pub spec fn mechanism(target: Target) -> [u8] {
  match target {
    :include(domain) => "include:" + domain
    :redirect(domain) => "redirect=" + domain
    :host(term) => host_mechanism(term)
    :block(block) => {
      network = block.network else return "all"
      (if network.first is :v4(_) { "ip4:" } else { "ip6:" }) + cidr(network)
    }
  }
}

spec fn host_mechanism(term: HostTerm) -> [u8] { host_head(term) + dual_cidr(term.lengths) }

spec fn host_head(term: HostTerm) -> [u8] {
  kind: [u8] = if term.is_mx { "mx" } else { "a" }
  if term.name is some(name) { kind + ":" + name } else { kind }
}

spec fn dual_cidr(lengths: Lengths) -> [u8] {
  ip4: [u8] = if lengths.ip4 == 32 { [] } else { "/" + signed_decimal(lengths.ip4) }
  if lengths.ip6 == 128 { ip4 } else { ip4 + "//" + signed_decimal(lengths.ip6) }
}

spec fn cidr(network: Net) -> [u8] {
  if network.prefix_length == (if network.first is :v4(_) { 32 } else { 128 }) {
    return addr.text_of(network.first)
  }

  addr.text_of(network.first) + "/" + signed_decimal(network.prefix_length)
}
