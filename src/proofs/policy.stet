part of policy

spec fn is_word(text: [u8]) -> Bool {
  text.size > 0 and every byte in text { byte > ' ' }
}

proof fn address_is_plain(address: Addr) {
  claim is_word(addr.text_of(address)) and not addr.text_of(address).has('/')
  claim not addr.text_of(address).has('=')

  addr.text_round_trip(address)
}

proof fn domain_reads_back(domain: Domain) {
  claim is_word(domain) and not domain.has('/') and not domain.has('=')
  claim read_domain(domain) == some(domain)
}

proof fn network_reads_back(text: Str, network: Net) {
  require addresses.is_masked(network) and text == cidr(network)
  claim parse_network(text) == some(network)

  addr.text_round_trip(network.first)
  address_is_plain(network.first)
  prove addr.parsed_cidr(text) == some((network.first, Int(network.prefix_length)))
  prove parse_network(text) is some(found)
    and found.prefix_length == network.prefix_length
    and addresses.is_masked(found)
    and addr.shares_prefix(network.first, network.prefix_length, found.first)
  if parse_network(text) is some(found) {
    prefix_has_one_start(network.first, found.first, network.prefix_length)
  }
}

proof fn prefix_has_one_start(a: Addr, b: Addr, bits: Int) {
  require addr.is_network_start(a, bits) and addr.is_network_start(b, bits)
  require addr.shares_prefix(a, bits, b)
  claim a == b

  match (a, b) {
    (:v4(x), :v4(y)) => {
      addresses.prefix_is_range(0, u64(x), 0, u64(y), 96 + bits)
      addresses.prefix_is_range(0, u64(y), 0, u64(x), 96 + bits)
    }
    (:v6(x_high, x_low), :v6(y_high, y_low)) => {
      addresses.prefix_is_range(x_high, x_low, y_high, y_low, bits)
      addresses.prefix_is_range(y_high, y_low, x_high, x_low, bits)
    }
    else => {}
  }
}

// The two sides of a term's colon are read as this target.
spec fn names(name: [u8], value: Str?, target: Target) -> Bool {
  match target {
    :include(domain) => name.lower_ascii() == "include"
      and value is some(text)
      and text.size <= Size.max_items()
      and read_domain(text) == some(domain)
    :redirect(_) => true
    :host(_) =>
      name.size > 0 and (name[0] == 'm' or name == "a" or (name.size > 1 and name[1] == '/'))
    :block(block) => {
      network = block.network else return name.lower_ascii() == "all" and value is none
      name.lower_ascii() == (if network.first is :v4(_) { "ip4" } else { "ip6" })
        and value is some(text)
        and text.size <= Size.max_items()
        and parse_network(text) == some(network)
    }
  }
}

proof fn mechanism_reads_back(text: Str, target: Target) {
  require text == mechanism(target)
  claim names(text.cut(':').0, text.cut(':').1, target)

  match target {
    :include(domain) | :redirect(domain) => domain_reads_back(domain)
    :host(_) => {}
    :block(block) => if block.network is some(network) { network_reads_back(text[4..], network) }
  }
}

proof fn length_is_digits(length: Int) {
  require 0 <= length <= 128
  claim signed_decimal(length).size > 0
    and every byte in signed_decimal(length) { '0' <= byte <= '9' }
}

proof fn host_term_is_plain(term: HostTerm) {
  claim is_word(host_mechanism(term)) and not host_mechanism(term).has('=')
}

pub proof fn only_redirect_has_equals(target: Target) {
  claim if target is not :redirect(_) { not mechanism(target).has('=') }

  match target {
    :include(domain) | :redirect(domain) => domain_reads_back(domain)
    :host(term) => host_term_is_plain(term)
    :block(block) => if block.network is some(network) {
      address_is_plain(network.first)
      length_is_digits(network.prefix_length)
    }
  }
}

proof fn adds_word(text: [u8], word: [u8]) {
  require is_word(word)
  claim (text + " " + word).word_list() == text.word_list() + [word]
}

proof fn adds_term(record: [u8], entries: [Entry], entry: Entry) {
  require spells(record, entries)
  claim spells(record + " " + spelling(entry), entries + [entry])

  match entry.target {
    :include(domain) | :redirect(domain) => domain_reads_back(domain)
    :host(term) => host_term_is_plain(term)
    :block(block) => address_is_plain(block.first)
  }

  adds_word(record, spelling(entry))
}
