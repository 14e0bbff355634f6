// The Go side of rdf.stet. stet adds its types and a main function to this package.
package main

import (
	"bytes"
	"encoding/xml"
	"errors"
	"fmt"
	"io"
	"slices"
	"strings"
)

const rdfSpace = "http://www.w3.org/1999/02/22-rdf-syntax-ns#"

const xmlSpace = "http://www.w3.org/XML/1998/namespace"

const whitespace = " \t\r\n"

// A namespace is copied for each name that's in it, and a class or an id for each fault that quotes
// it, so without a limit a small file could use up all the memory. Real ones are far shorter.
const maxNameBytes = 1000

func Parse(document []byte) ([]Description, error) {
	document = bytes.TrimPrefix(document, []byte("\uFEFF"))
	decoder := xml.NewDecoder(bytes.NewReader(document))
	decoder.CharsetReader = func(string, io.Reader) (io.Reader, error) {
		return nil, errors.New("only UTF-8 is supported")
	}

	descriptions, err := readDocument(decoder)
	if err == nil {
		return append(descriptions, typeDescriptions(descriptions)...), nil
	}

	message := err.Error()
	var syntax *xml.SyntaxError
	if errors.As(err, &syntax) {
		message = syntax.Msg
	}
	// A message may quote the document's bytes, and Stet only accepts UTF-8.
	return nil, Malformed{Line: currentLine(decoder), Message: strings.ToValidUTF8(message, "\uFFFD")}
}

func readDocument(decoder *xml.Decoder) ([]Description, error) {
	root, err := nextChild(decoder)
	if err == io.EOF || err == nil && root.Name != rdfName("RDF") {
		return nil, errors.New("expected an rdf:RDF element")
	}
	if err != nil {
		return nil, err
	}

	descriptions, err := readChildren(decoder, readDescription)
	if err != nil {
		return nil, err
	}

	// encoding/xml allows a second root, as in two files that were concatenated.
	if _, err = nextChild(decoder); err == io.EOF {
		return descriptions, nil
	} else if err != nil {
		return nil, err
	}
	return nil, errors.New("there's more after the end of rdf:RDF")
}

// typeDescriptions turns each rdf:type into the description of that class that it stands for.
func typeDescriptions(descriptions []Description) []Description {
	var found []Description
	for _, description := range descriptions {
		for _, statement := range description.Statements {
			if statement.Property != toName(rdfName("type")) {
				continue
			}
			subject := description.Subject
			if description.IsDefinition {
				subject = "#" + subject
			}
			split := strings.LastIndexAny(statement.Value, "#/:") + 1
			class := Name{Space: statement.Value[:split], Local: statement.Value[split:]}
			found = append(found, Description{Class: class, Subject: subject, Line: description.Line})
		}
	}
	return found
}

func readDescription(decoder *xml.Decoder, element *xml.StartElement) (Description, error) {
	description := Description{Class: toName(element.Name), Line: currentLine(decoder)}
	subjects := 0
	for _, attribute := range element.Attr {
		switch name := attribute.Name; {
		case name == rdfName("ID") || name == rdfName("about"):
			description.Subject, description.IsDefinition = attribute.Value, name.Local == "ID"
			subjects++
		case !isForXML(name):
			// RDF allows a property to be an attribute.
			statement := Statement{Property: toName(name), Value: trim(attribute.Value)}
			description.Statements = append(description.Statements, statement)
		}
	}
	if subjects != 1 || description.Subject == "" {
		return description, fmt.Errorf("%s needs one rdf:ID or rdf:about", element.Name.Local)
	}
	// XML rules this out, and the tables put spaces between ids.
	if strings.ContainsAny(description.Subject, whitespace) {
		return description, fmt.Errorf("%s has a space in its id", element.Name.Local)
	}
	if len(description.Subject) > maxNameBytes {
		return description, fmt.Errorf("%s has an id of over %d bytes", element.Name.Local, maxNameBytes)
	}

	statements, err := readChildren(decoder, readStatement)
	description.Statements = append(description.Statements, statements...)
	return description, err
}

func readStatement(decoder *xml.Decoder, element *xml.StartElement) (Statement, error) {
	text, err := readText(decoder, element)
	if err != nil {
		return Statement{}, err
	}

	statement := Statement{Property: toName(element.Name), Value: text}
	for _, attribute := range element.Attr {
		switch name := attribute.Name; {
		case name == rdfName("resource"):
			if statement.IsReference || text != "" {
				return statement, fmt.Errorf("%s has more than one value", element.Name.Local)
			}
			statement.Value, statement.IsReference = attribute.Value, true
		case isForXML(name) || name == rdfName("datatype") || name == rdfName("parseType"):
			// These only say how the value is written.
		default:
			// An id or a property here describes another object, which could be a switch.
			return statement, fmt.Errorf("%s has a nested object", element.Name.Local)
		}
	}
	return statement, nil
}

// readText reads up to the element's end. A nested element is refused and not skipped, since it
// could describe a switch.
func readText(decoder *xml.Decoder, element *xml.StartElement) (string, error) {
	var text []byte
	for {
		token, err := nextToken(decoder)
		if err != nil {
			return "", err
		}
		switch token := token.(type) {
		case xml.CharData:
			text = append(text, token...)
		case xml.StartElement:
			return "", fmt.Errorf("%s is nested inside %s", token.Name.Local, element.Name.Local)
		case xml.EndElement:
			return trim(string(text)), nil
		}
	}
}

// readChildren reads each element up to the end of the one that's open.
func readChildren[T any](
	decoder *xml.Decoder,
	read func(*xml.Decoder, *xml.StartElement) (T, error),
) ([]T, error) {
	var children []T
	for {
		element, err := nextChild(decoder)
		if err != nil || element == nil {
			return children, err
		}
		child, err := read(decoder, element)
		if err != nil {
			return nil, err
		}
		children = append(children, child)
	}
}

// nextChild returns the next element's start, or nil at the end of the one that's open.
func nextChild(decoder *xml.Decoder) (*xml.StartElement, error) {
	for {
		token, err := nextToken(decoder)
		if err != nil {
			return nil, err
		}
		switch token := token.(type) {
		case xml.StartElement:
			return &token, nil
		case xml.EndElement:
			return nil, nil
		case xml.CharData:
			if len(bytes.Trim(token, whitespace)) > 0 {
				return nil, errors.New("there's text outside of a property")
			}
		}
	}
}

// nextToken refuses what encoding/xml would pass over unread: a DOCTYPE, which can change what the
// document means, or a damaged CDATA section. It also refuses a name that's too long.
func nextToken(decoder *xml.Decoder) (xml.Token, error) {
	token, err := decoder.Token()
	if _, isDirective := token.(xml.Directive); isDirective {
		return nil, errors.New("a DOCTYPE or other <! directive isn't supported")
	}
	if element, isStart := token.(xml.StartElement); isStart && hasLongName(element) {
		return nil, fmt.Errorf("a name is over %d bytes long, with its namespace", maxNameBytes)
	}
	return token, err
}

func hasLongName(element xml.StartElement) bool {
	isLong := func(name xml.Name) bool { return len(name.Space)+len(name.Local) > maxNameBytes }
	return isLong(element.Name) ||
		slices.ContainsFunc(element.Attr, func(attribute xml.Attr) bool { return isLong(attribute.Name) })
}

// isForXML says whether an attribute is one of XML's own, such as xmlns or xml:lang.
func isForXML(name xml.Name) bool {
	return name == xml.Name{Local: "xmlns"} || name.Space == "xmlns" || name.Space == xmlSpace
}

func currentLine(decoder *xml.Decoder) int {
	line, _ := decoder.InputPos()
	return line
}

func rdfName(local string) xml.Name { return xml.Name{Space: rdfSpace, Local: local} }

func toName(name xml.Name) Name { return Name{Space: name.Space, Local: name.Local} }

func trim(text string) string { return strings.Trim(text, whitespace) }
