// What pages, sections and their locations are called.
import sql { Row }

// A key names a piece of content for good, wherever it moves. Writers choose them.
pub type PageKey = distinct Text where is_key(it), "must be 1 to 100 of a-z, 0-9, - and _"
pub type SectionKey = distinct Text where is_key(it), "must be 1 to 100 of a-z, 0-9, - and _"

pub PageKey is Row
pub SectionKey is Row

fn is_key(text: Str) -> Bool {
  1 <= text.size <= 100 and text.bytes.all(c => c is 'a'..='z' | '0'..='9' | '-' | '_')
}

const max_bytes = 1_000

// A URL's path. Each has one spelling, so that two pages can't share one by writing it differently.
pub type Address { path: Text }

pub Address is Equal
pub Address is Ordered

pub Address is Shown {
  fn text(self) -> Text { copy @path }
}

pub Address is FromText {
  misfit = "must be a path of up to 1,000 bytes such as /guide/install, with no ? or #"

  fn read(text: Str) -> Address? {
    if text == "/" { return Address { path: "/" } }
    if text.has('?') { return none }

    rest = try text.strip_prefix("/")
    var path = ""
    for written in rest.trim_suffix("/").split('/') {
      segment = try one_spelling(written)
      if segment == "." or segment == ".." { return none }
      path.add("/{segment}")
    }

    if path.size <= max_bytes { Address { path } } else { none }
  }
}

// What follows the # in a link to a section.
//
// `fragment` has its / and ? escaped, though the text that's shown and saved doesn't. Saved steps
// rule out changing that. saved/ records the value that each text is read as, and `stet accept`
// allows another only if those steps are declared lost, and not with `Anchor:same`. So the field is
// private, and an Anchor isn't Ordered, which would sort by it.
pub type Anchor { fragment: Text }

pub Anchor is Equal

pub Anchor is Shown {
  // A URL allows / and ? here, and a page that routes by its anchor may not know them escaped.
  fn text(self) -> Text { @fragment.replace("%2F", "/").replace("%3F", "?") }
}

pub Anchor is FromText {
  misfit = "must be 1 to 1,000 bytes, with no #"

  fn read(text: Str) -> Anchor? {
    anchor = Anchor { fragment: try one_spelling(text) }
    if anchor.text().size <= max_bytes { anchor } else { none }
  }
}

const unescaped = ascii_set_where(c => {
  c is 'a'..='z' | 'A'..='Z' | '0'..='9' or "-._~!$&'()*+,;=:@".has(c)
})

// Escapes exactly the bytes that a path's segment needs escaped. Returns none if the text is empty,
// or has a # or a broken escape.
fn one_spelling(text: Str) -> Text? {
  if text.is_empty() or text.has('#') { return none }
  decoded = try text.bytes.percent_decode()
  decoded.percent_encode(unescaped)
}
