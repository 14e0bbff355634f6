// Reads the flat RDF/XML that CIM models are exchanged in. rdf.go answers the port with Go's
// encoding/xml. It knows the syntax only: what the names mean is decided in Stet.

// An XML name, with its prefix replaced by the namespace that it stands for.
pub data Name { space: Text, local: Text }

// A property's value is the element's text, or the target of its rdf:resource.
pub data Statement { property: Name, value: Text, is_reference: Bool }

// One element directly inside rdf:RDF. Each rdf:type adds one more, of the class that it names.
pub data Description {
  class: Name,
  subject: Text,        // its rdf:ID or rdf:about, as written
  is_definition: Bool,  // true for rdf:ID
  line: Int,
  statements: List<Statement>,
}

pub data Malformed { line: Int, message: Text }

pub port Rdf {
  parse(document: [u8]) readonly -> List<Description> fails Malformed
}
