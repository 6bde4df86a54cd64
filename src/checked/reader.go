// Package checked reads the XML tokens of a netlist, and refuses any that's a sign of damage.
//
// encoding/xml passes over whatever it wasn't asked for, and keeps the last of two attributes. A
// part or a pin that was lost that way would be missing from the comparison with no warning, so
// each token is checked on its way there.
package checked

import (
	"bytes"
	"encoding/xml"
	"errors"
	"fmt"
)

// Where an element may be, and what it may hold. One that isn't in the table has no limits.
type rule struct {
	// The only element that it may be in, if there's just one.
	parent string
	// An element in it that isn't known to belong there is a sign of damage. KiCad adds to <export>
	// and <comp> from one version to the next, so they aren't closed.
	isClosed bool
	// Text in it may be what's left of a tag that has lost its "<".
	holdsNoText bool
	// A message about damage in it names the part.
	namesPart bool
}

var rules = map[string]rule{
	"export":     {holdsNoText: true},
	"components": {parent: "export", isClosed: true, holdsNoText: true},
	"comp":       {parent: "components", holdsNoText: true},
	"value":      {parent: "comp", isClosed: true},
	"footprint":  {parent: "comp", isClosed: true},
	"libsource":  {parent: "comp", holdsNoText: true, namesPart: true},
	"fields":     {holdsNoText: true, namesPart: true},
	"field":      {namesPart: true},
	"property":   {namesPart: true},
	"nets":       {parent: "export", isClosed: true, holdsNoText: true},
	"net":        {parent: "nets", isClosed: true, holdsNoText: true},
	"node":       {parent: "net", holdsNoText: true},
}

// InPart adds a part's name to a message.
func InPart(reference string, err error) error {
	return fmt.Errorf("%w in part %q", err, reference)
}

type Reader struct {
	source   *xml.Decoder
	open     []string // the elements around the next token, outermost first
	part     string   // the ref of the <comp> around it, if any
	hasEnded bool     // whether the outermost element has been closed
}

func NewReader(source *xml.Decoder) *Reader { return &Reader{source: source} }

// Parent returns the name of the element around the next token, or "" if there's none.
func (reader *Reader) Parent() string {
	if len(reader.open) == 0 {
		return ""
	}
	return reader.open[len(reader.open)-1]
}

func (reader *Reader) Token() (xml.Token, error) {
	token, err := reader.next()
	if err != nil && rules[reader.Parent()].namesPart && reader.part != "" {
		return nil, InPart(reader.part, err)
	}
	return token, err
}

// Skip checks the rest of the element that has just been opened. Its messages don't name the part.
func (reader *Reader) Skip() error {
	for depth := len(reader.open); len(reader.open) >= depth; {
		if _, err := reader.next(); err != nil {
			return err
		}
	}
	return nil
}

func (reader *Reader) next() (xml.Token, error) {
	token, err := reader.source.Token()
	if err != nil {
		return nil, err
	}
	if err := reader.advance(token); err != nil {
		return nil, err
	}
	return token, nil
}

// advance moves past a token, unless it's refused.
func (reader *Reader) advance(token xml.Token) error {
	switch token := token.(type) {
	case xml.StartElement:
		if err := reader.checkElement(token); err != nil {
			return err
		}
		reader.open = append(reader.open, token.Name.Local)
		if token.Name.Local == "comp" {
			reader.part = Attribute(token, "ref")
		}
	case xml.EndElement:
		if token.Name.Local == "comp" {
			reader.part = ""
		}
		reader.open = reader.open[:len(reader.open)-1]
		reader.hasEnded = len(reader.open) == 0
	case xml.CharData:
		hasText := len(bytes.TrimSpace(token)) > 0
		if hasText && (len(reader.open) == 0 || rules[reader.Parent()].holdsNoText) {
			return reader.unexpected("text")
		}
	case xml.Directive:
		if len(reader.open) > 0 || reader.hasEnded || !bytes.HasPrefix(token, []byte("DOCTYPE")) {
			return reader.unexpected("<!")
		}
	}
	return nil
}

func (reader *Reader) checkElement(element xml.StartElement) error {
	name, parent := element.Name.Local, reader.Parent()
	home := rules[name].parent
	isMisplaced := home != parent && (home != "" || rules[parent].isClosed)
	if reader.hasEnded || isMisplaced {
		return reader.unexpected("<" + name + ">")
	}

	// A prefix makes no difference, since encoding/xml would take x:ref for ref.
	seen := map[string]bool{}
	for _, attribute := range element.Attr {
		if seen[attribute.Name.Local] {
			return fmt.Errorf("a <%s> has the attribute %s twice", name, attribute.Name.Local)
		}
		seen[attribute.Name.Local] = true
	}
	return nil
}

func (reader *Reader) unexpected(what string) error {
	if reader.hasEnded {
		return errors.New("the file goes on after </export>")
	} else if len(reader.open) == 0 {
		return fmt.Errorf("unexpected %s before <export>", what)
	}
	return fmt.Errorf("unexpected %s in <%s>", what, reader.Parent())
}

// Attribute returns the text of an element's attribute, or "" if it's missing.
func Attribute(element xml.StartElement, name string) string {
	for _, attribute := range element.Attr {
		if attribute.Name.Local == name {
			return attribute.Value
		}
	}
	return ""
}
