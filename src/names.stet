// What the names of parts, pins and nets say, and the order that they're listed in.

// KiCad names a net that has no label after one of its pins, as in "Net-(R1-Pad2)" or
// "unconnected-(U1-Pad3)". netlist.go names one that has no name at all by its code, as in "#3".
pub fn is_automatic(net: Str) -> Bool {
  if net.strip_prefix("#") is some(code) { return code.bytes.all(byte => byte.is_digit()) }
  net.starts_with("Net-(") or net.starts_with("unconnected-(")
}

// A sort key that puts R2 before R10.
pub fn natural_order(name: Str) -> (List<u8>, Int, Text) {
  prefix = name.bytes[..name.bytes.find_where(byte => byte.is_digit()) else name.size]
  (prefix, name.size, name)
}
