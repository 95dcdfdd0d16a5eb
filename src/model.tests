// Small worlds of lists and hosts, and a slow receiver for them that shares no code with the
// program. A world reaches the program as text.
import addr { Addr }
import ./host
import ./lookups { Zone }
import ./policy
import ./samples
import ./sent

pub table Sign | text: Str | verdict: Str {
  bare         | ""        | "pass"
  plus         | "+"       | "pass"
  minus        | "-"       | "fail"
  tilde        | "~"       | "softfail"
  question     | "?"       | "neutral"
}

// There's no list or host for a fifth name, and a world may be short of the others.
pub type Name = Int where 0 <= it <= 4
pub type Host = Int where 0 <= it <= 7
pub type FreeBits = Int where 0 <= it <= 3

pub type Term =
  | ip4(Host, FreeBits)
  | ip6(Host, FreeBits)
  | any_ip4
  | include(Name)
  | include_later
  | all
  | a(Name?, FreeBits, FreeBits)
  | mx(Name?, FreeBits, FreeBits)
  | redirect(Name)
  | redirect_later

pub type Terms = List<(Sign, Term)> where it.size <= 6

// What's loaded for a host's name. Each address is of the family that its Bool says.
pub type Addresses = List<(Bool, Host)> where it.size <= 3
pub type MailHosts = List<Name> where it.size <= 2
pub data Machine { addresses: Addresses = [], mx: MailHosts = [] }

pub fn Machine.host(self) -> host.Host {
  host.Host.new(
    @addresses.map(((is_v6, number)) => Sender { is_v6, host: number }.address()),
    @mx.map(name => policy.Domain.of(domain(name)) else panic("not a domain")),
  )
}

pub data World { lists: [Terms; 4], hosts: [Machine; 4] }

// Hosts 0 to 7 can be named by a list, and host 8 stands for the rest of its family.
pub data Sender { is_v6: Bool, host: Int }

pub fn senders() -> List<Sender> {
  List.filled_by(18, i => Sender { is_v6: i >= 9, host: i % 9 })
}

pub fn Sender.address(self) -> Addr {
  samples.ip(if @is_v6 { "2001:db8::{@host}" } else { "10.0.0.{@host}" })
}

pub fn domain(name: Int) -> Text { "d{name}.test" }

// Most random includes would make a loop or name no list, so `include_later` does neither.
fn included(term: Term, owner: Int) -> Int? {
  match term {
    :include(name) => name
    :include_later if owner < 3 => owner + 1
    else => none
  }
}

fn is_redirect(term: Term) -> Bool { term is :redirect(_) | :redirect_later }

fn redirected(term: Term, owner: Int) -> Int? {
  match term {
    :redirect(name) => name
    :redirect_later if owner < 3 => owner + 1
    else => none
  }
}

fn is_all(term: Term, owner: Int) -> Bool {
  term is :all or (term is :include_later and owner >= 3)
}

// A record can only have one redirect, so any other is written as a modifier that means nothing.
pub fn text_of(terms: Terms, name: Int) -> Text {
  var words = List<Text>(), has_redirect = false
  for (sign, term) in terms {
    if not has_redirect and redirected(term, name) is some(other) {
      words.push("redirect={domain(other)}")
      has_redirect = true
    } else {
      modifier: Str = if words.has("exp=why.test") { "note=why.test" } else { "exp=why.test" }
      words.push(if is_redirect(term) { modifier } else { sign.text + term.text(name) })
    }
  }

  words.join(" ")
}

fn host_text(name: Name?, ip4_bits: Int, ip6_bits: Int) -> Text {
  named = name.map(other => ":{domain(other)}") else ""
  "{named}/{32 - ip4_bits}//{128 - ip6_bits}"
}

fn Term.text(self, owner: Int) -> Text {
  match self {
    :ip4(host, bits) => "ip4:10.0.0.{host}/{32 - bits}"
    :ip6(host, bits) => "ip6:2001:db8::{host}/{128 - bits}"
    :any_ip4 => "ip4:0.0.0.0/0"
    :a(name, ip4_bits, ip6_bits) => "a{host_text(name, ip4_bits, ip6_bits)}"
    :mx(name, ip4_bits, ip6_bits) => "mx{host_text(name, ip4_bits, ip6_bits)}"
    else => if included(self, owner) is some(other) { "include:{domain(other)}" } else { "all" }
  }
}

pub fn World.zone(self) -> Zone {
  var zone = Zone {}
  for name in 0..4 {
    zone.lists[domain(name)] = sent.read_record("v=spf1 {text_of(@lists[name], name)}")
    zone.hosts[domain(name)] = @hosts[name].host()
  }

  zone
}

// An entry, by its list and its position there as it's saved.
pub data Place { name: Int, at: Int }

// `path` has the entry that decided, and if that leads to a list, the path in that list. `host` is
// the one that matched or is missing.
pub data Answer { verdict: Text, lookups: Int = 0, path: List<Place> = [], host: Int? = none }

pub fn World.answer(self, name: Int, sender: Sender, limit: Int) -> Answer {
  @answer_for(@lists[name], name, sender, limit)
}

fn World.answer_for(self, terms: [(Sign, Term)], name: Int, sender: Sender, limit: Int) -> Answer {
  var lookups = 0
  found = @check(terms, name, sender, limit, edit lookups)
  Answer { ..found, lookups }
}

fn World.check(
  self,
  terms: [(Sign, Term)],
  name: Int,
  sender: Sender,
  limit: Int,
  edit lookups: Int,
) -> Answer {
  mechanisms = terms.filter(((_, term)) => not is_redirect(term))
  for at, (sign, term) in mechanisms {
    here: List<Place> = [Place { name, at }]
    if included(term, name) is some(other) {
      inner = @check_list(other, here, sender, limit, edit lookups)
      if inner.verdict == "permerror" { return inner }
      if inner.verdict == "pass" { return Answer { ..inner, verdict: sign.verdict } }
    } else if term is :a(given, ip4_bits, ip6_bits) | :mx(given, ip4_bits, ip6_bits) {
      lookups += 1
      if lookups > limit { return Answer { verdict: "permerror", path: here } }

      named: Int = given else name
      hosts: List<Int> = if term is :mx(_, _, _) and named != 4 {
        @hosts[named].mx.map(each => Int(each)).sorted()
      } else {
        [named]
      }

      if hosts.has(4) { return Answer { verdict: "permerror", path: here, host: 4 } }

      bits = if sender.is_v6 { ip6_bits } else { ip4_bits }
      for each in hosts {
        for (is_v6, number) in @hosts[each].addresses {
          if is_v6 == sender.is_v6 and (number >> bits) == (sender.host >> bits) {
            return Answer { verdict: sign.verdict, path: here, host: each }
          }
        }
      }
    } else if has_sender(term, sender) {
      return Answer { verdict: sign.verdict, path: here }
    }
  }

  // A list that has `all` never gets this far.
  if terms.filter_map(((_, term)) => redirected(term, name)).first() is some(other) {
    inner = @check_list(other, [Place { name, at: mechanisms.size }], sender, limit, edit lookups)
    if inner.verdict != "neutral" or inner.path.size > 1 { return inner }
  }

  Answer { verdict: "neutral" }
}

fn World.check_list(
  self,
  name: Int,
  here: List<Place>,
  sender: Sender,
  limit: Int,
  edit lookups: Int,
) -> Answer {
  lookups += 1
  if lookups > limit or name == 4 { return Answer { verdict: "permerror", path: here } }
  inner = @check(@lists[name], name, sender, limit, edit lookups)
  Answer { ..inner, path: here + inner.path }
}

fn has_sender(term: Term, sender: Sender) -> Bool {
  match term {
    :ip4(host, bits) => not sender.is_v6 and (host >> bits) == (sender.host >> bits)
    :ip6(host, bits) => sender.is_v6 and (host >> bits) == (sender.host >> bits)
    :any_ip4 => not sender.is_v6
    else => true
  }
}

pub fn World.most_lookups(self, name: Int, limit: Int) -> Int {
  senders().map(sender => @answer(name, sender, limit).lookups).max() else panic("no senders")
}

// Four lists of six entries need under 6 + 36 + 216 + 1,296 lookups, unless they loop. Shortening
// counts to 1,000, which a drawn list is very unlikely to need.
pub const no_limit = 1_000

// What each sender gets from each of the list's terms that can be tried, taken by itself.
fn World.answers_by_term(self, name: Int) -> List<List<Answer>> {
  terms = @lists[name]
  var tried = terms.filter(((_, term)) => not is_redirect(term))
  if tried.find_where(((_, term)) => is_all(term, name)) is some(at) {
    tried.truncate(at)
  } else if terms.first_where(((_, term)) => redirected(term, name) is not none) is some(redirect) {
    tried.push(redirect)
  }

  tried.map(term => senders().map(sender => @answer_for([term], name, sender, no_limit)))
}

pub fn World.has_term_with_error(self, name: Int) -> Bool {
  @answers_by_term(name).any(answers => answers.any(answer => answer.verdict == "permerror"))
}

// The sum of what each term can cost.
pub fn World.cost_of_terms(self, name: Int) -> Int {
  @answers_by_term(name)
    .sum(answers => answers.map(answer => answer.lookups).max() else panic("no senders"))
}
