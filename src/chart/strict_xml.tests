// Reads the small part of XML that a chart uses. It refuses all else, such as comments and CDATA,
// so whatever it accepts is well-formed. test/well_formed.sh tries a real parser too.

pub type Malformed { why: Text }

// `text` is what's directly inside the element, unescaped.
pub data Element { name: Text, text: Text = "" }

// Returns the elements in the order that they end.
pub fn elements(document: Str) -> List<Element> {
  if document.char_list().any(is_forbidden) { fail Malformed { why: "a forbidden character" } }
  pieces = document.trim_end().split('<').list()
  if not pieces[0].is_empty() { fail Malformed { why: "text before the root" } }

  var open = List<Element>(), ended = List<Element>()
  for piece in pieces[1..] {
    (tag, some(text)) = piece.cut('>') else fail Malformed { why: "an unfinished tag" }
    if open.is_empty() and not ended.is_empty() { fail Malformed { why: "a second root" } }
    if tag.strip_prefix("/") is some(name) {
      element = open.pop() else fail Malformed { why: "a stray end tag" }
      if element.name != name { fail Malformed { why: "the wrong end tag" } }
      ended.push(element)
    } else if tag.strip_suffix("/") is some(inside) {
      ended.push(Element { name: tag_name(inside) })
    } else {
      open.push(Element { name: tag_name(tag) })
    }

    if text.is_empty() { continue }
    edit parent = open.last() else fail Malformed { why: "text after the root" }
    parent.text.add(unescaped(text))
  }

  if not open.is_empty() or ended.is_empty() { fail Malformed { why: "no finished root" } }
  ended
}

fn is_forbidden(char: Char) -> Bool {
  (Int(char) < 0x20 and char != '\n') or char is '\u{fffe}' | '\u{ffff}'
}

// Checks the tag's attributes too.
fn tag_name(tag: Str) -> Text {
  flat = tag.replace("\n", " ")
  name = flat.cut(' ').0
  var rest = flat[name.size..], keys = Set<Text>()
  while not rest.is_empty() {
    (key, some(quoted)) = rest.cut('=') else fail Malformed { why: "an attribute with no value" }
    is_new = not keys.has(key.trim_start())
    keys.add(key.trim_start())
    if not (is_new and key.starts_with(" ") and is_name(key.trim_start())) {
      fail Malformed { why: "a bad attribute" }
    }

    if quoted.get(0) is not some('\'' | '"') { fail Malformed { why: "an unquoted value" } }
    (value, some(after)) = quoted[1..].cut_text(quoted[..1])
      else fail Malformed { why: "an open quote" }
    _ = unescaped(value)
    rest = after
  }

  if not is_name(name) { fail Malformed { why: "a bad tag" } }
  name
}

fn is_name(word: Str) -> Bool {
  word.get(0) is some('a'..='z') and word.bytes.all(byte => byte.is_letter() or byte == '-')
}

fn unescaped(text: Str) -> Text {
  if text.contains(">") { fail Malformed { why: "a bare >" } }
  pieces = text.split('&').list()
  var plain = "{pieces[0]}"
  for piece in pieces[1..] {
    (entity, some(after)) = piece.cut(';') else fail Malformed { why: "a bare &" }
    plain.add(match entity {
      "lt" => "<"
      "gt" => ">"
      "amp" => "&"
      "quot" => "\""
      "#39" => "'"
      else => fail Malformed { why: "an unknown entity" }
    })

    plain.add(after)
  }

  plain
}

test "elements are read with their text" {
  expect elements("<a k='1' l=\"'\">&lt;x<b/>&amp;</a>\n")
    == [Element { name: "b" }, Element { name: "a", text: "<x&" }]
}

test "what isn't well-formed is refused" {
  expect elements(
    each(
      "",
      "x<a/>",
      "<a/>x",
      "<a/><a/>",
      "<a>",
      "<a",
      "</a>",
      "<a></b>",
      "<a><b></a></b>",
      "<a>&</a>",
      "<a>&#27;</a>",
      "<a>]]></a>",
      "<a>\u{1b}</a>",
      "<a><!-- --></a>",
      "<a k/>",
      "<a k=1/>",
      "<a k='1/>",
      "<a k='1'l='2'/>",
      "<a k='1' k='2'/>",
      "<a k='&'/>",
    )
  ) fails Malformed { .. }
}
