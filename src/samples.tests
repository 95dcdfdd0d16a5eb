// Zones for the tests of other modules.
import addr { Addr }
import ./lookups { Zone }
import ./sent

pub fn ip(text: Str) -> Addr { addr.parse(text) else panic("not an address") }

pub fn zone_of(lists: [(Str, Str)]) -> Zone {
  var zone = Zone {}
  for (domain, terms) in lists { zone.lists[domain] = sent.read_record("v=spf1 {terms}") }
  zone
}

// RFC 7208, section 7.1:
//   toplabel = ( *alphanum ALPHA *alphanum ) / ( 1*alphanum "-" *( alphanum / "-" ) alphanum )
fn is_toplabel(label: [u8]) -> Bool {
  is_plain = label.all(is_alphanum) and label.any(byte => byte.is_letter())
  (before, after) = label.cut('-')
  rest = after else return is_plain
  not before.is_empty()
    and before.all(is_alphanum)
    and rest.all(byte => is_alphanum(byte) or byte == '-')
    and rest.last() is some(last)
    and is_alphanum(last)
}

fn is_alphanum(byte: u8) -> Bool { byte.is_letter() or byte.is_digit() }

// Every label of up to four characters of each kind, last in a name and earlier in one, and whether
// a receiver accepts that name.
pub fn names() -> List<(Text, Bool)> {
  var labels: List<Text> = [""], found = List<(Text, Bool)>()
  for _ in 0..4 {
    labels = labels.flat_map(label => ["x", "Y", "7", "-", "_"].map(next => label + next))
    for label in labels {
      found.push(("mail.{label}", is_toplabel(label)))
      found.push(("mail.{label}.", is_toplabel(label)))
      found.push(("{label}.{label}.test", true))
    }
  }

  found
}
