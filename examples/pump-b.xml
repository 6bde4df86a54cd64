<?xml version="1.0" encoding="UTF-8"?>
<export version="E">
  <components>
    <comp ref="C10">
      <value>100n</value>
      <footprint>Capacitor_SMD:C_0603</footprint>
      <libsource lib="Device" part="C"/>
    </comp>
    <comp ref="C11">
      <value>100n</value>
      <footprint>Capacitor_SMD:C_0603</footprint>
      <libsource lib="Device" part="C"/>
    </comp>
    <comp ref="D10">
      <value>1N4148</value>
      <footprint>Diode_SMD:D_SOD-123</footprint>
      <libsource lib="Device" part="D"/>
    </comp>
    <comp ref="J10">
      <value>Harness</value>
      <footprint>Connector_JST:XH_1x05</footprint>
      <libsource lib="Connector" part="Conn_01x05"/>
    </comp>
    <comp ref="K10">
      <value>G5Q-1A</value>
      <footprint>Relay_THT:G5Q-1A</footprint>
      <libsource lib="Relay" part="G5Q-1A"/>
    </comp>
    <comp ref="Q10">
      <value>BC817</value>
      <footprint>Package_TO_SOT_SMD:SOT-23</footprint>
      <libsource lib="Transistor_BJT" part="BC817"/>
    </comp>
    <comp ref="R10">
      <value>4k7</value>
      <footprint>Resistor_SMD:R_0603</footprint>
      <libsource lib="Device" part="R"/>
    </comp>
    <comp ref="R11">
      <value>47k</value>
      <footprint>Resistor_SMD:R_0603</footprint>
      <libsource lib="Device" part="R"/>
    </comp>
    <comp ref="R12">
      <value>1k</value>
      <footprint>Resistor_SMD:R_0603</footprint>
      <libsource lib="Device" part="R"/>
    </comp>
    <comp ref="U10">
      <value>ATtiny85</value>
      <footprint>Package_SO:SOIC-8</footprint>
      <libsource lib="MCU_Microchip_ATtiny" part="ATtiny85-20S"/>
    </comp>
  </components>
  <nets>
    <net code="1" name="+5V">
      <node ref="C10" pin="1"/>
      <node ref="C11" pin="1"/>
      <node ref="D10" pin="2"/>
      <node ref="J10" pin="1"/>
      <node ref="K10" pin="1"/>
      <node ref="R10" pin="1"/>
      <node ref="U10" pin="8"/>
    </net>
    <net code="2" name="BASE">
      <node ref="Q10" pin="1"/>
      <node ref="R11" pin="1"/>
      <node ref="R12" pin="1"/>
    </net>
    <net code="3" name="COIL">
      <node ref="D10" pin="1"/>
      <node ref="K10" pin="5"/>
      <node ref="Q10" pin="3"/>
    </net>
    <net code="4" name="GND">
      <node ref="C10" pin="2"/>
      <node ref="C11" pin="2"/>
      <node ref="J10" pin="2"/>
      <node ref="Q10" pin="2"/>
      <node ref="R11" pin="2"/>
      <node ref="U10" pin="4"/>
    </net>
    <net code="5" name="LINE">
      <node ref="J10" pin="4"/>
      <node ref="K10" pin="2"/>
    </net>
    <net code="6" name="MOTOR">
      <node ref="J10" pin="5"/>
      <node ref="K10" pin="3"/>
    </net>
    <net code="7" name="PUMP">
      <node ref="R12" pin="2"/>
      <node ref="U10" pin="5"/>
    </net>
    <net code="8" name="TEMP">
      <node ref="J10" pin="3"/>
      <node ref="R10" pin="2"/>
      <node ref="U10" pin="2"/>
    </net>
  </nets>
</export>
