import ./samples

test "a host is refused just if a mail host's name is one that receivers reject" {
  for (name, is_accepted) in samples.names() {
    body = Edit { mx: ["first.test", name] }
    if is_accepted {
      expect body.host().mx.size == 2
    } else {
      expect body.host() fails error.Error { status: 400, .. }
    }
  }
}
