import ./samples

test "a host is refused just if a mail host's name is one that receivers reject" {
  for (name, is_accepted) in samples.names() {
    sent = Edit { mx: ["first.test", name] }
    if is_accepted {
      expect sent.host().mx.size == 2
    } else {
      expect sent.host() fails error.Error { status: 400, .. }
    }
  }
}
