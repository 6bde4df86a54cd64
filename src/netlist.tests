const sample = """
  <?xml version="1.0" encoding="UTF-8"?>
  <export version="E">
    <design><source>washer.kicad_sch</source></design>
    <components>
      <comp ref="R1">
        <value> 4k7 </value>
        <footprint>Resistor_SMD:R_0603</footprint>
        <libsource lib="Device" part="R"/>
      </comp>
      <comp ref="J1"><value>Door &amp; lock</value></comp>
    </components>
    <nets>
      <net code="1" name="/DOOR"><node ref="R1" pin="1"/><node ref="J1" pin="A2"/></net>
      <net code="2"/>
    </nets>
  </export>
  <!-- exported -->
  """

fn complaint(document: [u8]) -> Text {
  _ = NetlistXml.parse(document) catch e { return e.message }
  "accepted"
}

test "a KiCad netlist is read" {
  netlist = NetlistXml.parse(sample)
  expect netlist.components == [
    Component { reference: "R1", value: "4k7", footprint: "Resistor_SMD:R_0603", symbol: "R" },
    Component { reference: "J1", value: "Door & lock", footprint: "", symbol: "" },
  ]
  terminals = [Terminal { reference: "R1", pin: "1" }, Terminal { reference: "J1", pin: "A2" }]
  expect netlist.nets == [Net { name: "/DOOR", terminals }, Net { name: "#2", terminals: [] }]
}

test "a byte-order mark is allowed" {
  expect NetlistXml.parse(concat([[0xef, 0xbb, 0xbf], sample])) == NetlistXml.parse(sample)
}

test "what isn't one whole netlist is refused" {
  expect complaint("") == "there is no <export> element"
  expect complaint("<html/>") == "expected element type <export> but have <html>"
  expect complaint("<export><components/></export>")
    == "expected one <components> and one <nets> in <export>"
  expect complaint(sample + each("<export/>", "more")) == "the file goes on after </export>"
  expect complaint(sample.replace("UTF-8", "UTF-16")).contains("only UTF-8 is supported")
  expect complaint(sample.replace("<value> 4k7 </value>", each("", "<value/><value/>")))
    == `expected one <value> and at most one <footprint> in part "R1"`
}

test "a file that was cut short is refused" {
  end = sample.find_bytes("</export>") else panic("the sample has an end")
  for size in 0..end + "</export>".size { expect complaint(sample.bytes[..size]) != "accepted" }
}

test "a byte that isn't UTF-8 is refused, and doesn't spoil the message" {
  expect complaint(concat(["<export><a", [0xff], "/></export>"])).contains("invalid XML name")
}
