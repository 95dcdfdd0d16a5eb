import addr { Addr }

test "IPv4-mapped blocks read back as IPv6 ones" {
  entries = parse_saved("v=spf1 ip6:::ffff:0:0/96 ip6:::ffff:192.0.2.1 ip6:::ffff:c000:200/120")
  expect format(entries)
    == "v=spf1 ip6:::ffff:0.0.0.0/96 ip6:::ffff:192.0.2.1 ip6:::ffff:192.0.2.0/120"
  expect parse_saved(format(entries)) == entries
}

test "a list reads back from its text" (networks: List<(Qualifier, Addr, u8)>) {
  var entries: List<Entry> = [Entry { qualifier: :neutral, target: :include("_spf.mail.example") }]
  for (qualifier, address, bits) in networks {
    block = if Net.new(address, bits) is some(network) { Block.of(network) } else { Block.all() }
    entries.push(Entry { qualifier, target: :block(block) })
  }

  expect parse_saved(format(entries)) == entries
}

test "a saved record has to name its version, and can only have a redirect last" {
  expect parse_saved(each("", "v=spf10 -all", "ip4:192.0.2.1")) fails BadRecord {
    flaw: :no_version,
    ..,
  }

  expect parse_saved("v=spf1 redirect=a.example -all") fails BadRecord { flaw: :bad_redirect, .. }
}

test "any saved text is either read or refused" (text: Text) {
  entries = parse_saved("v=spf1 {text}") catch BadRecord(_) { return }
  expect parse_saved(format(entries)) == entries
}
