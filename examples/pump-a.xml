<?xml version="1.0" encoding="UTF-8"?>
<export version="E">
  <components>
    <comp ref="C1">
      <value>100n</value>
      <footprint>Capacitor_SMD:C_0603</footprint>
      <libsource lib="Device" part="C"/>
    </comp>
    <comp ref="C2">
      <value>100n</value>
      <footprint>Capacitor_SMD:C_0603</footprint>
      <libsource lib="Device" part="C"/>
    </comp>
    <comp ref="D1">
      <value>1N4148</value>
      <footprint>Diode_SMD:D_SOD-123</footprint>
      <libsource lib="Device" part="D"/>
    </comp>
    <comp ref="J1">
      <value>Harness</value>
      <footprint>Connector_JST:XH_1x05</footprint>
      <libsource lib="Connector" part="Conn_01x05"/>
    </comp>
    <comp ref="K1">
      <value>G5Q-1A</value>
      <footprint>Relay_THT:G5Q-1A</footprint>
      <libsource lib="Relay" part="G5Q-1A"/>
    </comp>
    <comp ref="Q1">
      <value>BC817</value>
      <footprint>Package_TO_SOT_SMD:SOT-23</footprint>
      <libsource lib="Transistor_BJT" part="BC817"/>
    </comp>
    <comp ref="R1">
      <value>1k</value>
      <footprint>Resistor_SMD:R_0603</footprint>
      <libsource lib="Device" part="R"/>
    </comp>
    <comp ref="R2">
      <value>10k</value>
      <footprint>Resistor_SMD:R_0603</footprint>
      <libsource lib="Device" part="R"/>
    </comp>
    <comp ref="U1">
      <value>ATtiny85</value>
      <footprint>Package_SO:SOIC-8</footprint>
      <libsource lib="MCU_Microchip_ATtiny" part="ATtiny85-20S"/>
    </comp>
  </components>
  <nets>
    <net code="1" name="BASE">
      <node ref="Q1" pin="1"/>
      <node ref="R1" pin="2"/>
    </net>
    <net code="2" name="COIL">
      <node ref="D1" pin="2"/>
      <node ref="K1" pin="5"/>
      <node ref="Q1" pin="3"/>
    </net>
    <net code="3" name="GND">
      <node ref="C1" pin="2"/>
      <node ref="C2" pin="2"/>
      <node ref="J1" pin="2"/>
      <node ref="Q1" pin="2"/>
      <node ref="U1" pin="4"/>
    </net>
    <net code="4" name="LINE">
      <node ref="J1" pin="4"/>
      <node ref="K1" pin="2"/>
    </net>
    <net code="5" name="MOTOR">
      <node ref="J1" pin="5"/>
      <node ref="K1" pin="3"/>
    </net>
    <net code="6" name="PUMP">
      <node ref="R1" pin="1"/>
      <node ref="U1" pin="5"/>
    </net>
    <net code="7" name="TEMP">
      <node ref="J1" pin="3"/>
      <node ref="R2" pin="2"/>
      <node ref="U1" pin="2"/>
    </net>
    <net code="8" name="VCC">
      <node ref="C1" pin="1"/>
      <node ref="C2" pin="1"/>
      <node ref="D1" pin="1"/>
      <node ref="J1" pin="1"/>
      <node ref="K1" pin="1"/>
      <node ref="R2" pin="1"/>
      <node ref="U1" pin="8"/>
    </net>
  </nets>
</export>
