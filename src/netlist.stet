// Reads a KiCad XML netlist with Go's encoding/xml. netlist.go answers the port, and only copies
// what the file says. Whether that makes sense as a board is decided in Stet.
import glue

// `symbol` is the name of the schematic symbol, such as "R" or "LED".
pub data Component {
  reference: Text,
  value: Text,
  footprint: Text,
  symbol: Text,
  is_fitted: Bool = true,
}

pub data Terminal { reference: Text, pin: Text }
pub data Net { name: Text, terminals: List<Terminal> }
pub data Netlist { components: List<Component>, nets: List<Net> }

pub port NetlistXml {
  parse(document: [u8]) readonly -> Netlist fails glue.LibraryError
}
