import random
import ./sketch { netlist_of, xml_of }

const sample = """
  <?xml version="1.0" encoding="UTF-8"?>
  <export version="E">
    <design><source>washer.kicad_sch</source></design>
    <components>
      <comp ref="R1">
        <value> 4k7 </value>
        <footprint>Resistor_SMD:R_0603</footprint>
        <libsource lib="Device" part="R"/>
      </comp>
      <comp ref="J1"><value>Door &amp; lock</value></comp>
    </components>
    <nets>
      <net code="1" name="/DOOR"><node ref="R1" pin="1"/><node ref="J1" pin="A2"/></net>
      <net code="2"/>
    </nets>
  </export>
  <!-- exported -->
  """

fn parse(document: [u8]) -> Netlist { NetlistXml.parse(document, ["MPN", "Voltage"]) }

fn complaint(document: [u8]) -> Text {
  _ = parse(document) catch e { return e.message }
  "accepted"
}

test "a KiCad netlist is read" {
  netlist = parse(sample)
  expect netlist.components == [
    Component { reference: "R1", value: "4k7", footprint: "Resistor_SMD:R_0603", symbol: "R" },
    Component { reference: "J1", value: "Door & lock", footprint: "", symbol: "" },
  ]
  terminals = [Terminal { reference: "R1", pin: "1" }, Terminal { reference: "J1", pin: "A2" }]
  expect netlist.nets == [Net { name: "/DOOR", terminals }, Net { name: "#2", terminals: [] }]
}

test "a byte-order mark is allowed" {
  expect parse(concat([[0xef, 0xbb, 0xbf], sample])) == parse(sample)
}

test "what isn't one whole netlist is refused" {
  expect complaint("") == "there is no <export> element"
  expect complaint("<html/>") == "expected element type <export> but have <html>"
  expect complaint("<export><components/></export>")
    == "expected one <components> and one <nets> in <export>"
  expect complaint(sample + each("<export/>", "more")) == "the file goes on after </export>"
  expect complaint(sample.replace("UTF-8", "UTF-16")).contains("only UTF-8 is supported")
  expect complaint(sample.replace("<value> 4k7 </value>", each("", "<value/><value/>")))
    == `expected one <value> and at most one <footprint> in part "R1"`
}

test "a file that was cut short is refused" {
  end = sample.find_bytes("</export>") else panic("the sample has an end")
  for size in 0..end + "</export>".size { expect complaint(sample.bytes[..size]) != "accepted" }
}

test "a byte that isn't UTF-8 is refused, and doesn't spoil the message" {
  expect complaint(concat(["<export><a", [0xff], "/></export>"])).contains("invalid XML name")
}

test "a byte that isn't UTF-8 is refused even in a comment" {
  expect complaint(concat([sample, "<!-- ", [0xff], " -->"])) == "only UTF-8 is supported"
}

fn complaint_with(from: Str, to: Str) -> Text { complaint(sample.replace(from, to)) }

test "text before the netlist is refused" {
  expect complaint("more" + sample) == "unexpected text before <export>"
  expect complaint_with("<export ", "more<export ") == "unexpected text before <export>"
  expect complaint_with("<export ", "<!more><export ") == "unexpected <! before <export>"
}

test "a part or a pin that's described in two ways is refused" {
  expect complaint_with(
    `<comp ref="R1"`,
    each(`<comp ref="R9" ref="R1"`, `<comp ref="R9" x:ref="R1"`),
  ) == "a <comp> has the attribute ref twice"
  expect complaint_with(`pin="1"`, `pin="1" pin="2"`) == "a <node> has the attribute pin twice"
  expect complaint_with("<libsource ", `<libsource part="D"/><libsource `)
    == `expected at most one <libsource> in part "R1"`
  expect complaint_with("<footprint>", "<footprint/><footprint>")
    == `expected one <value> and at most one <footprint> in part "R1"`
}

test "a part, a connection or a pin that's out of its place is refused" {
  part = `<comp ref="R9"><value>1k</value></comp>`
  expect complaint_with("<nets>", part + "<nets>") == "unexpected <comp> in <export>"
  expect complaint_with("</design>", part + "</design>") == "unexpected <comp> in <design>"
  expect complaint_with("<footprint>", part + "<footprint>") == "unexpected <comp> in <comp>"
  expect complaint_with("<nets>", `<net name="A"/><nets>`) == "unexpected <net> in <export>"
  expect complaint_with("</nets>", `<node ref="R1" pin="2"/></nets>`)
    == "unexpected <node> in <nets>"
  expect complaint_with("4k7", "4<b>k7</b>") == "unexpected <b> in <value>"
}

test "a pin whose tag is damaged is refused, and not taken to be unconnected" {
  expect complaint_with("<node", "<nose") == "unexpected <nose> in <net>"
  expect complaint_with("<node", "node") == "unexpected text in <net>"
  expect complaint_with("<node", "<!ode") == "unexpected <! in <net>"
}

test "no damaged byte makes a part, a connection or a pin go missing" {
  set_time_limit(120s)
  byte: u8 = each('x', ' ', '!', '?', '<', '>', '/', '"', ':')
  for at in 0..sample.size {
    var damaged = copy sample.bytes
    damaged[at] = byte
    netlist = parse(damaged) catch _ { continue }
    expect netlist.components.size == 2
    expect netlist.nets.map(net => net.terminals.size) == [2, 0]
  }
}

test "the rest of what KiCad exports is skipped" {
  fields = """
    <fields><field name="Footprint">R_0603</field></fields><datasheet>~</datasheet>
    <property name="Sheetname" value="Root"/><sheetpath names="/" tstamps="/"/><tstamps>1</tstamps>
    """
  libraries = """
    <libparts><libpart lib="Device" part="R"><description>Resistor</description>
    <footprints><fp>R_*</fp></footprints><pins><pin num="1" name="" type="passive"/></pins>
    </libpart></libparts><libraries><library logical="Device"><uri>Device</uri></library></libraries>
    """
  full = sample
    .replace("<export ", "<!DOCTYPE export><!-- first --><export xmlns='urn:a' xmlns:b='urn:b' ")
    .replace("</comp>", fields + "</comp>")
    .replace("<nets>", libraries + "<b:note/><nets><!-- wiring -->")
    .replace("<node ", `<node pintype="passive" `)
  expect parse(full) == parse(sample)
}

// The proofs begin with what Go returns, so this is what ties them to the file.
test "a netlist that's written out is read back as it was" (seed: u32) {
  var rng = random.new(seed)
  words: List<Text> = ["R", "r", "1", "A&B", "<net>", `"10µ"`, "Lib:R_0603"]
  lines = List.filled_by(rng.below(6), _ => rng.sample(words, rng.between(3, 7)).join(" "))
  var netlist = netlist_of(lines.join(";"))
  for edit part in netlist.components {
    part.symbol = words[rng.below(words.size)]
    part.is_fitted = rng.chance(0.5)
    part.fields = rng.sample(words, rng.below(3)).map(text => Field { name: "MPN", text })
  }

  expect parse(xml_of(netlist)) == netlist
}

// The sample's resistor, with these elements in it.
fn resistor_with(elements: Str) -> Component {
  parse(sample.replace("<footprint>", elements + "<footprint>")).components[0]
}

test "only a part's own property named exactly dnp marks it as not fitted" {
  expect not resistor_with(
    each(
      `<property name="dnp"/>`,
      `<property name="dnp" value="0"/>`,
      `<property name="dnp">yes</property>`,
    )
  ).is_fitted
  expect resistor_with(
    each(
      `<property name="DNP"/>`,
      `<property name=" dnp"/>`,
      `<property name="Note" value="dnp"/>`,
      `<fields><field name="dnp"/></fields>`,
      `<variant><property name="dnp"/></variant>`,
    )
  ).is_fitted
}

fn field(name: Str, text: Str) -> Text { "<fields><field name=\"{name}\">{text}</field></fields>" }

fn property(name: Str, text: Str) -> Text { "<property name=\"{name}\" value=\"{text}\"/>" }

test "a named field is read either way, without the space around it" {
  (written, text) = each((" A  b\n", "A  b"), (" ~ ", ""), ("", ""), ("~~", "~~"), ("&lt;", "<"))
  found = Field { name: "MPN", text }
  expect resistor_with(each(field("MPN", written), property("MPN", written))).fields == [found]
  expect resistor_with(property("MPN", written) + field("MPN", written)).fields == [found, found]
}

test "the mark is a field too only if it's named, and only then has to have its text in place" {
  marked = sample.replace("<footprint>", property("dnp", "yes") + "<footprint>")
  expect parse(marked).components[0].fields == []
  resistor = NetlistXml.parse(marked, ["dnp"]).components[0]
  expect not resistor.is_fitted and resistor.fields == [Field { name: "dnp", text: "yes" }]

  misplaced = sample.replace("<footprint>", `<property name="dnp">yes</property><footprint>`)
  expect NetlistXml.parse(misplaced, ["dnp"]) fails _
}

test "a field that isn't named isn't read, and nor is a library symbol's" {
  name = each("mpn", " MPN", "Price")
  expect resistor_with(field(name, "A") + property(name, "B")).fields == []
  library = "<libparts><libpart>{field("MPN", "A")}{property("dnp", "")}</libpart></libparts>"
  expect parse(sample.replace("<nets>", library + "<nets>")) == parse(sample)
}

test "a mark or a named field that would be lost is refused, but any other is skipped" {
  (elements, message) = each(
    (
      `<fields><field name="MPN">A<b>1</b></field></fields>`,
      `expected only text for the field "MPN"`,
    ),
    (
      `<fields><field name="MPN" value="A"/></fields>`,
      `expected the text of the field "MPN" between its tags`,
    ),
    (`<property name="MPN">A</property>`, `expected the text of the property "MPN" in its value`),
    (`<field name="MPN">A</field>`, `the field "MPN" is outside <fields>`),
    (`<fields><property name="MPN"/></fields>`, `the property "MPN" is inside <fields>`),
    (`<fields><property name="dnp"/></fields>`, `the property "dnp" is inside <fields>`),
  )

  expect complaint_with("<footprint>", elements + "<footprint>") == "{message} in part \"R1\""
  expect resistor_with(elements.replace("MPN", "Note").replace("dnp", "Note")) == resistor_with("")
}

test "a field that isn't named is still checked for damage" {
  expect complaint_with("<footprint>", field("Note", `<node ref="R1" pin="2"/>`) + "<footprint>")
    == "unexpected <node> in <field>"
}

test "stray text among the fields, or in a symbol's element, is refused" {
  expect complaint_with("<footprint>", "<fields>A</fields><footprint>")
    == `unexpected text in <fields> in part "R1"`
  expect complaint_with(`part="R"/>`, `part="R">D</libsource>`)
    == `unexpected text in <libsource> in part "R1"`
}

test "wherever a named field has its text, that's read, or else the part is refused" {
  (around, tag) = each(("<fields>%</fields>", "field"), ("%", "property"))
  attribute = each("", ` value="GRM188"`, ` text="GRM188"`, ` x:Value="GRM188"`)
  inside = each("", "GRM188", "<![CDATA[GRM188]]>", "<b>GRM188</b>", "<value>GRM188</value>")
  if attribute.is_empty() and inside.is_empty() { return }

  elements = around.replace("%", "<{tag} name=\"MPN\"{attribute}>{inside}</{tag}>")
  netlist = parse(sample.replace("<footprint>", elements + "<footprint>")) catch e {
    expect e.message.ends_with(`in part "R1"`)
    return
  }

  expect netlist.components[0].fields == [Field { name: "MPN", text: "GRM188" }]
}

test "stray text is refused after any tag from the first part on, if it isn't read" {
  details = field("MPN", "A") + property("MPN", "A").replace("/>", "></property>")
  full = sample.replace(`part="R"/>`, `part="R"></libsource>` + details)
  start = full.find_bytes("<comp ") else panic("the sample has a part")
  for at in start..full.size {
    if full[at] != '>' { continue }
    damaged = parse(full[..=at] + "stray" + full[at + 1..]) catch _ { continue }
    expect damaged != parse(full)
  }
}

test "space in the wrong place is no text, and nor is an unknown attribute beside the text" {
  expect resistor_with(
    each(
      `<property name="MPN" value="A"> </property>`,
      `<property name="MPN" value="A" id="4"/>`,
      `<fields> <field name="MPN" value="" id="4">A</field> </fields>`,
    )
  ).fields == [Field { name: "MPN", text: "A" }]
}
