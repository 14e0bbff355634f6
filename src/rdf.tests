// These tests call the real Go code.
const root = `<r:RDF xmlns:r="http://www.w3.org/1999/02/22-rdf-syntax-ns#" xmlns:c="urn:c#">`

fn document(body: Str) -> Text { "{root}\n{body}\n</r:RDF>\n" }

fn name(local: Str) -> Name { Name { space: "urn:c#", local } }

fn refusal(xml: [u8]) -> Text {
  _ = Rdf.parse(xml) catch e { return "{e.line}: {e.message}" }
  "accepted"
}

const sample = """
  <c:Breaker r:ID="b" c:Switch.open="true">
    <c:Object.name> A &amp; <!-- a comment --><![CDATA[<B>]]> </c:Object.name>
    <c:Object.parent r:resource="#p"/>
  </c:Breaker>
  <Switch xmlns="urn:c#" r:about="#b"/>
  """

test "definitions, descriptions, text and references are read" {
  expect Rdf.parse(document(sample)) == [
    Description {
      class: name("Breaker"),
      subject: "b",
      is_definition: true,
      line: 2,
      statements: [
        Statement { property: name("Switch.open"), value: "true", is_reference: false },
        Statement { property: name("Object.name"), value: "A & <B>", is_reference: false },
        Statement { property: name("Object.parent"), value: "#p", is_reference: true },
      ],
    },
    Description {
      class: name("Switch"),
      subject: "#b",
      is_definition: false,
      line: 6,
      statements: [],
    },
  ]
}

test "a byte-order mark and a declaration are allowed" {
  expect Rdf.parse("\u{feff}" + `<?xml version="1.0" encoding="utf-8"?>` + document("")).is_empty()
}

table Mistake | body: Str                                      | message: Str {
  no_id       | `<c:A ID="a"/>`                                | "A needs one rdf:ID or rdf:about"
  empty_id    | `<c:A r:ID=""/>`                               | "A needs one rdf:ID or rdf:about"
  two_ids     | `<c:A r:ID="a" r:ID="b"/>`                     | "A needs one rdf:ID or rdf:about"
  spaced_id   | `<c:A r:ID="a b"/>`                            | "A has a space in its id"
  nested      | `<c:A r:ID="a"><c:p><c:B/></c:p></c:A>`        | "B is nested inside p"
  two_values  | `<c:A r:ID="a"><c:p r:resource="#b">c</c:p></c:A>` | "p has more than one value"
  stray_text  | `<c:A r:ID="a">true</c:A>`                     | "there's text outside of a property"
  wrong_end   | `<c:A r:ID="a"></c:B>`                         | "element <A> closed by </B>"
  entity      | `<c:A r:ID="&secret;"/>`                       | "invalid character entity &secret;"
  directive   | `<c:A r:ID="a"><c:p><!xCDATA[1]]></c:p></c:A>` | "a DOCTYPE or other <! directive isn't supported"
}

test "a mistake is refused with its line" {
  mistake = each(Mistake.all)
  expect refusal(document(mistake.body)) == "2: {mistake.message}"
}

test "a file has to be one rdf:RDF element, in UTF-8" {
  expect refusal(each("", "<html/>", "<RDF/>")) == "1: expected an rdf:RDF element"
  expect refusal(document("") + document("")) == "4: there's more after the end of rdf:RDF"
  expect refusal(`<?xml version="1.0" encoding="latin1"?>`).ends_with("only UTF-8 is supported")
}

test "a file that's cut short anywhere is refused" {
  whole = document(sample)
  for size in 0..whole.trim_end().size { expect refusal(whole.bytes[..size]) != "accepted" }
}

test "a damaged byte never crashes the reader, and one that isn't text is refused" {
  byte: u8 = each(0, '<', '>', '&', '"', '/', ':', 0xff)
  whole = document(sample).replace("<!-- a comment -->", "")
  for at in 0..whole.size {
    var damaged = copy whole.bytes
    damaged[at] = byte
    outcome = refusal(damaged)
    if byte is 0 | 0xff { expect outcome != "accepted" }
  }
}

const name_pieces: List<Str> = ["Switch", ".", "open", "-", "1"]
type NamePiece = Int where 0 <= it < 5

test "a property of any name is read alike as an attribute and as an element" (
  pieces: List<NamePiece>,
) {
  local = "p" + pieces.map(at => name_pieces[at]).join("")
  as_attribute = document("<c:A r:ID=\"a\" xmlns=\"urn:d\" xmlns:e=\"urn:e\" c:{local}=\"v\"/>")
  as_element = document("<c:A r:ID=\"a\"><c:{local}>v</c:{local}></c:A>")
  if "urn:c#".size + local.size <= 1000 {
    expect Rdf.parse(as_attribute) == Rdf.parse(as_element)
  } else {
    too_long = "2: a name is over 1000 bytes long, with its namespace"
    expect refusal(as_attribute) == too_long and refusal(as_element) == too_long
  }
}

// What an element inside an object may carry. Some of these only say how its value is written.
table Attribute | tag: Str      | says_something: Bool {
  id            | "r:ID"        | true
  about         | "r:about"     | true
  resource      | "r:resource"  | true
  blank_node    | "r:nodeID"    | true
  class         | "r:type"      | true
  property      | "c:A.open"    | true
  unprefixed    | "open"        | true
  datatype      | "r:datatype"  | false
  parse_type    | "r:parseType" | false
  language      | "xml:lang"    | false
  prefix        | "xmlns:e"     | false
}

test "all that an inner element says is read, or else the file is refused" {
  attributes = [each(Attribute.all), each(Attribute.all)]
  written = attributes.map(attribute => "{attribute.tag}=\"{attribute.name}\"").join(" ")
  xml = document("<c:A r:ID=\"a\"><c:p {written}/></c:A>")
  said = attributes.filter(attribute => attribute.says_something)
  if said == [] or said == [:resource] {
    expect Rdf.parse(xml)[0].statements.map(statement => statement.value)
      == [said.first()?.name else ""]
  } else {
    expect Rdf.parse(xml) fails Malformed { .. }
  }
}

test "a huge namespace is refused, and isn't copied for each name that's in it" {
  space = "x".repeat(100_000)
  xml = document("<c:A r:ID=\"a\" xmlns:v=\"{space}\">{"<v:p/>".repeat(10)}</c:A>")
  expect refusal(xml) == "2: a name is over 1000 bytes long, with its namespace"
}

test "no class or property has a name of over 1000 bytes, wherever its namespace is declared" {
  (size, space_size) = (each(1000, 1001), each(1, 999))
  (space, local) = ("s".repeat(space_size), "n".repeat(size - space_size))
  declaration = "xmlns:v=\"{space}\""
  xml = each(
    document("<{local} xmlns=\"{space}\" r:ID=\"a\"/>"),
    document("<v:{local} r:ID=\"a\"/>").replace("xmlns:c", "{declaration} xmlns:c"),
    document("<c:A r:ID=\"a\" {declaration}><v:{local}/></c:A>"),
    document("<c:A r:ID=\"a\"><v:{local} {declaration}/></c:A>"),
    document("<c:A r:ID=\"a\" {declaration} v:{local}=\"\"/>"),
  )
  expect (refusal(xml) == "accepted") == (size <= 1000)
}

test "no object has an id of over 1000 bytes" {
  size = each(1000, 1001, 100_000)
  xml = document("<c:A {each("r:ID", "r:about")}=\"{"x".repeat(size)}\"/>")
  expect refusal(xml) == if size <= 1000 { "accepted" } else { "2: A has an id of over 1000 bytes" }
}
