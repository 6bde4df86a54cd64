// Reads a KiCad XML netlist with Go's encoding/xml. netlist.go answers the port, and only copies
// what the file says. Whether that makes sense as a board is decided in Stet.
import glue

pub data Field { name: Text, text: Text }

// `symbol` is the name of the schematic symbol, such as "R" or "LED". `fields` has those that were
// asked for, as often as the part gives them.
pub data Component {
  reference: Text,
  value: Text,
  footprint: Text,
  symbol: Text,
  is_fitted: Bool = true,
  fields: List<Field> = [],
}

pub data Terminal { reference: Text, pin: Text }
pub data Net { name: Text, terminals: List<Terminal> }
pub data Netlist { components: List<Component>, nets: List<Net> }

pub port NetlistXml {
  parse(document: [u8], field_names: [Text]) readonly -> Netlist fails glue.LibraryError
}
