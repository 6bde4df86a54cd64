The circuit has changed.

Substituted parts (1)
  R2 -> R10: 10k [Resistor_SMD:R_0603] becomes 4k7 [Resistor_SMD:R_0603]

Added parts (1)
  R11: 47k [Resistor_SMD:R_0603], pin 1 on BASE, pin 2 on GND

Moved pins (2)
  D1 -> D10: pin 1 moves from VCC to COIL, as the part is reversed
  D1 -> D10: pin 2 moves from COIL to +5V (was VCC), as the part is reversed

Groups of ambiguous parts (1)
  C1, C2 -> C10, C11: 100n [Capacitor_SMD:C_0603]

Renamed parts (5)
  J1 -> J10: Harness [Connector_JST:XH_1x05]
  K1 -> K10: G5Q-1A [Relay_THT:G5Q-1A]
  Q1 -> Q10: BC817 [Package_TO_SOT_SMD:SOT-23]
  R1 -> R12: 1k [Resistor_SMD:R_0603]
  U1 -> U10: ATtiny85 [Package_SO:SOIC-8]

Renamed connections (1)
  VCC -> +5V
