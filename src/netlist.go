// The Go side of netlist.stet. stet adds its types and a main function to this package.
package main

import (
	"bytes"
	"encoding/xml"
	"errors"
	"fmt"
	"io"
	"strings"
)

// An element that may appear only once is a slice here, because encoding/xml would otherwise keep
// the last one and say nothing.
type xmlExport struct {
	XMLName    xml.Name `xml:"export"`
	Components []struct {
		Items []xmlComponent `xml:"comp"`
	} `xml:"components"`
	Nets []struct {
		Items []xmlNet `xml:"net"`
	} `xml:"nets"`
}

type xmlComponent struct {
	Reference  string   `xml:"ref,attr"`
	Values     []string `xml:"value"`
	Footprints []string `xml:"footprint"`
	Source     struct {
		Symbol string `xml:"part,attr"`
	} `xml:"libsource"`
}

type xmlNet struct {
	Code  string `xml:"code,attr"`
	Name  string `xml:"name,attr"`
	Nodes []struct {
		Reference string `xml:"ref,attr"`
		Pin       string `xml:"pin,attr"`
	} `xml:"node"`
}

func Parse(document []byte) (Netlist, error) {
	export, err := decode(document)
	if err != nil {
		// The message may quote the file, and Stet accepts only UTF-8.
		return Netlist{}, errors.New(strings.ToValidUTF8(err.Error(), "\uFFFD"))
	}
	if len(export.Components) != 1 || len(export.Nets) != 1 {
		return Netlist{}, errors.New("expected one <components> and one <nets> in <export>")
	}

	var netlist Netlist
	for _, item := range export.Components[0].Items {
		if len(item.Values) != 1 || len(item.Footprints) > 1 {
			return Netlist{}, fmt.Errorf(
				"expected one <value> and at most one <footprint> in part %q", item.Reference)
		}
		netlist.Components = append(netlist.Components, item.component())
	}
	for _, item := range export.Nets[0].Items {
		netlist.Nets = append(netlist.Nets, item.net())
	}
	return netlist, nil
}

// decode reads the whole document. Decode alone stops at the end of the first element.
func decode(document []byte) (xmlExport, error) {
	var export xmlExport
	decoder := xml.NewDecoder(bytes.NewReader(document))
	decoder.CharsetReader = func(string, io.Reader) (io.Reader, error) {
		return nil, errors.New("only UTF-8 is supported")
	}
	if err := decoder.Decode(&export); err == io.EOF {
		return export, errors.New("there is no <export> element")
	} else if err != nil {
		return export, err
	}

	for {
		token, err := decoder.Token()
		if err == io.EOF {
			return export, nil
		} else if err != nil {
			return export, err
		}
		text, isText := token.(xml.CharData)
		_, isElement := token.(xml.StartElement)
		if isElement || isText && len(bytes.TrimSpace(text)) > 0 {
			return export, errors.New("the file goes on after </export>")
		}
	}
}

func (item xmlComponent) component() Component {
	component := Component{
		Reference: strings.TrimSpace(item.Reference),
		Value:     strings.TrimSpace(item.Values[0]),
		Symbol:    strings.TrimSpace(item.Source.Symbol),
	}
	if len(item.Footprints) == 1 {
		component.Footprint = strings.TrimSpace(item.Footprints[0])
	}
	return component
}

func (item xmlNet) net() Net {
	net := Net{Name: strings.TrimSpace(item.Name)}
	if net.Name == "" {
		net.Name = "#" + strings.TrimSpace(item.Code)
	}
	for _, node := range item.Nodes {
		net.Terminals = append(net.Terminals, Terminal{
			Reference: strings.TrimSpace(node.Reference),
			Pin:       strings.TrimSpace(node.Pin),
		})
	}
	return net
}
