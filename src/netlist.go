// The Go side of netlist.stet. stet adds its types and a main function to this package.
package main

import (
	"bytes"
	"encoding/xml"
	"errors"
	"fmt"
	"io"
	"slices"
	"strings"
	"unicode/utf8"

	"glue/src/checked"
)

// An element that may appear only once is a slice here, because encoding/xml would otherwise keep
// the last one and say nothing.
type xmlExport struct {
	XMLName    xml.Name `xml:"export"`
	Components []struct {
		Items []xmlComponent `xml:"comp"`
	} `xml:"components"`
	Nets []struct {
		Items []xmlNet `xml:"net"`
	} `xml:"nets"`
}

// The only fields and properties that get here are the mark and those that were named.
type xmlComponent struct {
	Reference  string   `xml:"ref,attr"`
	Values     []string `xml:"value"`
	Footprints []string `xml:"footprint"`
	Sources    []struct {
		Symbol string `xml:"part,attr"`
	} `xml:"libsource"`
	Fields          []xmlField `xml:"fields>field"`
	Properties      []xmlField `xml:"property"`
	StrayFields     []xmlField `xml:"field"`
	StrayProperties []xmlField `xml:"fields>property"`
}

// A <field> has its text between its tags, and a <property> in its value. The rest is read so that
// text in the wrong place can be refused.
type xmlField struct {
	Name     string     `xml:"name,attr"`
	Value    string     `xml:"value,attr"`
	Others   []xml.Attr `xml:",any,attr"`
	Text     string     `xml:",chardata"`
	Elements []struct{} `xml:",any"`
}

type xmlNet struct {
	Code  string `xml:"code,attr"`
	Name  string `xml:"name,attr"`
	Nodes []struct {
		Reference string `xml:"ref,attr"`
		Pin       string `xml:"pin,attr"`
	} `xml:"node"`
}

func Parse(document []byte, fieldNames []string) (Netlist, error) {
	named := selection(fieldNames)
	export, err := decode(document, named)
	if err != nil {
		// The message may quote the file, and Stet accepts only UTF-8.
		return Netlist{}, errors.New(strings.ToValidUTF8(err.Error(), "\uFFFD"))
	}
	if len(export.Components) != 1 || len(export.Nets) != 1 {
		return Netlist{}, errors.New("expected one <components> and one <nets> in <export>")
	}

	var netlist Netlist
	for _, item := range export.Components[0].Items {
		component, err := item.component(named)
		if err != nil {
			return Netlist{}, checked.InPart(item.Reference, err)
		}
		netlist.Components = append(netlist.Components, component)
	}
	for _, item := range export.Nets[0].Items {
		netlist.Nets = append(netlist.Nets, item.net())
	}
	return netlist, nil
}

// The names of the fields that are compared.
type selection []string

// The name of the property that marks a part "do not populate". It may be a named field too.
const notFitted = "dnp"

func (named selection) has(name string) bool { return slices.Contains(named, name) }

// leavesOut says whether an element is a field or a property that's neither named nor the mark.
func (named selection) leavesOut(element xml.StartElement) bool {
	name := checked.Attribute(element, "name")
	isField := element.Name.Local == "field" || element.Name.Local == "property" && name != notFitted
	return isField && !named.has(name)
}

// comparedTokens leaves out the fields and properties that aren't compared, once they've been
// checked. They're most of a file, and slow to decode.
type comparedTokens struct {
	source *checked.Reader
	named  selection
}

func (tokens comparedTokens) Token() (xml.Token, error) {
	for {
		parent := tokens.source.Parent()
		token, err := tokens.source.Token()
		element, isElement := token.(xml.StartElement)
		if !isElement || (parent != "comp" && parent != "fields") || !tokens.named.leavesOut(element) {
			return token, err
		}
		if err := tokens.source.Skip(); err != nil {
			return nil, err
		}
	}
}

// decode reads the whole document. Decode alone stops at the end of the first element.
func decode(document []byte, named selection) (xmlExport, error) {
	var export xmlExport
	tokens := comparedTokens{source: checked.NewReader(newDecoder(document)), named: named}
	if err := xml.NewTokenDecoder(tokens).Decode(&export); err == io.EOF {
		return export, errors.New("there is no <export> element")
	} else if err != nil {
		return export, err
	}

	for {
		if _, err := tokens.Token(); err == io.EOF {
			break
		} else if err != nil {
			return export, err
		}
	}
	// The decoder doesn't check the bytes of a comment.
	if !utf8.Valid(document) {
		return export, errNotUTF8
	}
	return export, nil
}

var errNotUTF8 = errors.New("only UTF-8 is supported")

func newDecoder(document []byte) *xml.Decoder {
	const byteOrderMark = "\uFEFF"
	decoder := xml.NewDecoder(bytes.NewReader(bytes.TrimPrefix(document, []byte(byteOrderMark))))
	decoder.CharsetReader = func(string, io.Reader) (io.Reader, error) { return nil, errNotUTF8 }
	return decoder
}

func (item xmlComponent) component(named selection) (Component, error) {
	if len(item.Values) != 1 || len(item.Footprints) > 1 {
		return Component{}, errors.New("expected one <value> and at most one <footprint>")
	}
	if len(item.Sources) > 1 {
		return Component{}, errors.New("expected at most one <libsource>")
	}
	fields, err := item.namedFields(named)
	if err != nil {
		return Component{}, err
	}

	isMark := func(property xmlField) bool { return property.Name == notFitted }
	component := Component{
		Reference: strings.TrimSpace(item.Reference),
		Value:     strings.TrimSpace(item.Values[0]),
		IsFitted:  !slices.ContainsFunc(item.Properties, isMark),
		Fields:    fields,
	}
	if len(item.Sources) == 1 {
		component.Symbol = strings.TrimSpace(item.Sources[0].Symbol)
	}
	if len(item.Footprints) == 1 {
		component.Footprint = strings.TrimSpace(item.Footprints[0])
	}
	return component, nil
}

// namedFields refuses a mark or a named field that would be lost, or read only in part.
func (item xmlComponent) namedFields(named selection) ([]Field, error) {
	var fields []Field
	for _, field := range item.Fields {
		if len(field.Elements) > 0 {
			return nil, fmt.Errorf("expected only text for the field %q", field.Name)
		}
		if field.misplacesText(field.Text, field.Value) {
			return nil, fmt.Errorf("expected the text of the field %q between its tags", field.Name)
		}
		fields = append(fields, Field{Name: field.Name, Text: fieldText(field.Text)})
	}
	for _, property := range item.Properties {
		if !named.has(property.Name) {
			continue // It's only the mark, whose text doesn't matter.
		}
		if len(property.Elements) > 0 || property.misplacesText(property.Value, property.Text) {
			return nil, fmt.Errorf("expected the text of the property %q in its value", property.Name)
		}
		fields = append(fields, Field{Name: property.Name, Text: fieldText(property.Value)})
	}
	if len(item.StrayFields) > 0 {
		return nil, fmt.Errorf("the field %q is outside <fields>", item.StrayFields[0].Name)
	}
	if len(item.StrayProperties) > 0 {
		return nil, fmt.Errorf("the property %q is inside <fields>", item.StrayProperties[0].Name)
	}
	return fields, nil
}

// misplacesText is given what's in the right place for the text, and in the wrong one. An unknown
// attribute may be something else, so it's only taken for the text if that's missing.
func (field xmlField) misplacesText(right, wrong string) bool {
	hasText := func(text string) bool { return strings.TrimSpace(text) != "" }
	return hasText(wrong) || !hasText(right) &&
		slices.ContainsFunc(field.Others, func(other xml.Attr) bool { return hasText(other.Value) })
}

// KiCad writes an empty field as "~".
func fieldText(written string) string {
	if text := strings.TrimSpace(written); text != "~" {
		return text
	}
	return ""
}

func (item xmlNet) net() Net {
	net := Net{Name: strings.TrimSpace(item.Name)}
	if net.Name == "" {
		net.Name = "#" + strings.TrimSpace(item.Code)
	}
	for _, node := range item.Nodes {
		net.Terminals = append(net.Terminals, Terminal{
			Reference: strings.TrimSpace(node.Reference),
			Pin:       strings.TrimSpace(node.Pin),
		})
	}
	return net
}
