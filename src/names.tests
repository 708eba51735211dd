fn spelled(address: Str) -> Text? { Address.read(address).map(found => found.text()) }

test "an address has one spelling" {
  expect spelled("/") == "/"
  expect spelled("/guide/install/") == "/guide/install"
  expect spelled("/%67uide/c%2b%2B") == "/guide/c++"
  expect spelled(each("/café bar", "/caf%c3%a9%20bar")) == "/caf%C3%A9%20bar"
  expect spelled("/a%2fb") == "/a%2Fb"
  expect spelled("/Guide") == "/Guide"
}

test "what isn't a plain path is refused" {
  expect spelled(each("", "a", "//", "//host/a", "/a//b", "/a/../b", "/%2e", "/a?b", "/a#b", "/%"))
    is none
}

test "an address's limit counts its escapes" {
  expect spelled("/" + "a".repeat(999)) is not none
  expect spelled("/" + "a".repeat(1_000)) is none
  expect spelled("/" + " ".repeat(334)) is none
}

test "an anchor has one spelling" {
  expect Anchor.read("first steps") == Anchor.read("first%20step%73")
  expect Anchor.read(each("", "#intro")) is none
}

test "what's saved reads back the same" (text: Text) {
  if Address.read("/{text}") is some(address) { expect Address.read(address.text()) == address }
  if Anchor.read(text) is some(anchor) { expect Anchor.read(anchor.text()) == anchor }
}

expect PageKey.of("install-v2") is not none
expect PageKey.of("Install") is none
expect SectionKey.of("") is none
