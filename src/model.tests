// Small worlds of lists, and a slow receiver for them that shares no code with the program. A world
// reaches the program as text.
import addr { Addr }
import ./lookups { Zone }
import ./policy
import ./samples

pub table Sign | text: Str | verdict: Str {
  bare         | ""        | "pass"
  plus         | "+"       | "pass"
  minus        | "-"       | "fail"
  tilde        | "~"       | "softfail"
  question     | "?"       | "neutral"
}

// There's no list for a fifth name, and a world may be short of the others.
pub type Name = Int where 0 <= it <= 4
pub type Host = Int where 0 <= it <= 7
pub type FreeBits = Int where 0 <= it <= 3

pub type Term =
  | ip4(Host, FreeBits)
  | ip6(Host, FreeBits)
  | any_ip4
  | include(Name)
  | include_later
  | all

pub type Terms = List<(Sign, Term)> where it.size <= 6
pub data World { lists: [Terms; 4] }

// Hosts 0 to 7 can be named by a list, and host 8 stands for the rest of its family.
pub data Sender { is_v6: Bool, host: Int }

pub fn senders() -> List<Sender> {
  List.filled_by(18, i => Sender { is_v6: i >= 9, host: i % 9 })
}

pub fn Sender.address(self) -> Addr {
  samples.ip(if @is_v6 { "2001:db8::{@host}" } else { "10.0.0.{@host}" })
}

pub fn domain(name: Int) -> Text { "d{name}.test" }

// Most random includes would make a loop or name no list, so `include_later` does neither.
fn included(term: Term, owner: Int) -> Int? {
  match term {
    :include(name) => name
    :include_later if owner < 3 => owner + 1
    else => none
  }
}

pub fn text_of(terms: Terms, name: Int) -> Text {
  terms.map(((sign, term)) => sign.text + term.text(name)).join(" ")
}

fn Term.text(self, owner: Int) -> Text {
  match self {
    :ip4(host, bits) => "ip4:10.0.0.{host}/{32 - bits}"
    :ip6(host, bits) => "ip6:2001:db8::{host}/{128 - bits}"
    :any_ip4 => "ip4:0.0.0.0/0"
    else => if included(self, owner) is some(other) { "include:{domain(other)}" } else { "all" }
  }
}

pub fn World.zone(self) -> Zone {
  var zone = Zone {}
  for name in 0..4 {
    zone.lists[domain(name)] = policy.parse("v=spf1 {text_of(@lists[name], name)}")
  }

  zone
}

// An entry, by its list and its position there.
pub data Place { name: Int, at: Int }

// `path` has the entry that decided, and if that's an include, the path in its list.
pub data Answer { verdict: Text, lookups: Int, path: List<Place> }

pub fn World.answer(self, name: Int, sender: Sender, limit: Int) -> Answer {
  var lookups = 0
  (verdict, path) = @check(name, sender, limit, edit lookups)
  Answer { verdict, lookups, path }
}

fn World.check(
  self,
  name: Int,
  sender: Sender,
  limit: Int,
  edit lookups: Int,
) -> (Text, List<Place>) {
  for at, (sign, term) in @lists[name] {
    here: List<Place> = [Place { name, at }]
    if included(term, name) is some(other) {
      lookups += 1
      if lookups > limit or other == 4 { return ("permerror", here) }
      (inner, path) = @check(other, sender, limit, edit lookups)
      if inner == "permerror" { return (inner, here + path) }
      if inner == "pass" { return (sign.verdict, here + path) }
    } else if has_sender(term, sender) {
      return (sign.verdict, here)
    }
  }

  ("neutral", [])
}

fn has_sender(term: Term, sender: Sender) -> Bool {
  match term {
    :ip4(host, bits) => not sender.is_v6 and (host >> bits) == (sender.host >> bits)
    :ip6(host, bits) => sender.is_v6 and (host >> bits) == (sender.host >> bits)
    :any_ip4 => not sender.is_v6
    else => true
  }
}

pub fn World.most_lookups(self, name: Int, limit: Int) -> Int {
  senders().map(sender => @answer(name, sender, limit).lookups).max() else panic("no senders")
}

// Four lists of six entries need at most 6 + 36 + 216 lookups, unless they loop.
pub const no_limit = 300

// The list's includes that come before any `all`, with their repeats.
pub fn World.includes(self, name: Int) -> List<Int> {
  var found = List<Int>()
  for (_, term) in @lists[name] {
    if included(term, name) is some(other) {
      found.push(other)
    } else if term is :all | :include_later {
      break
    }
  }

  found
}

pub fn World.has_include_with_error(self, name: Int) -> Bool {
  @includes(name).any(
    other => other == 4
      or senders().any(sender => @answer(other, sender, no_limit).verdict == "permerror")
  )
}
