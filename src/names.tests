fn spelled(address: Str) -> Text? { Address.read(address).map(found => found.text()) }

test "an address has one spelling" {
  expect spelled("/") == "/"
  expect spelled("/guide/install/") == "/guide/install"
  expect spelled("/%67uide/c%2b%2B") == "/guide/c++"
  expect spelled(each("/café bar", "/caf%c3%a9%20bar")) == "/caf%C3%A9%20bar"
  expect spelled("/a%2fb") == "/a%2Fb"
  expect spelled("/Guide") == "/Guide"
}

test "what isn't a plain path is refused" {
  expect spelled(each("", "a", "//", "//host/a", "/a//b", "/a/../b", "/%2e", "/a?b", "/a#b", "/%"))
    is none
}

test "an address's limit counts its escapes" {
  expect spelled("/" + "a".repeat(999)) is not none
  expect spelled("/" + "a".repeat(1_000)) is none
  expect spelled("/" + " ".repeat(334)) is none
}

test "an anchor's limit counts just the escapes that it's given with" {
  written = each("a", "/", "%2F", "?")
  expect Anchor.read(written.repeat(1_000)) is not none
  expect Anchor.read(written.repeat(1_001)) is none
  expect Anchor.read(" ".repeat(334)) is none
}

test "an anchor has one spelling" {
  expect Anchor.read("first steps") == Anchor.read("first%20step%73")
  expect Anchor.read(each("", "#intro")) is none
}

// RFC 3986 allows these in a fragment, besides letters and digits.
const fragment_marks: Str = "-._~" + "!$&'()*+,;=" + ":@" + "/?"

test "an anchor has just the escapes that a URL's fragment needs, however it's written" {
  byte = u8(each(0..256))
  (lower, upper) = ("%{byte.hex(2)}", "%{byte.hex(2).upper_ascii()}")
  is_allowed = byte.is_letter() or byte.is_digit() or fragment_marks.bytes.has(byte)
  spelling = if is_allowed { "{Char(byte)}" } else { upper }

  var ways: List<Text> = [lower, upper]
  if byte < 128 and byte is not '#' | '%' { ways.push("{Char(byte)}") }
  for written in ways {
    expect Anchor.read("{written}2F{written}")?.text() == "{spelling}2F{spelling}"
  }
}

test "what's saved reads back the same" (text: Text) {
  if Address.read("/{text}") is some(address) { expect Address.read(address.text()) == address }
  if Anchor.read(text) is some(anchor) { expect Anchor.read(anchor.text()) == anchor }
}

expect PageKey.of("install-v2") is not none
expect PageKey.of("Install") is none
expect SectionKey.of("") is none
