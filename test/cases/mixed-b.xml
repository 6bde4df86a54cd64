<export version="E"><components>
<comp ref="U1"><value>RL78</value><libsource part="RL78"/></comp>
<comp ref="J1"><value>Harness</value><libsource part="Conn"/></comp>
<comp ref="R1"><value>10k</value><libsource part="R"/><property name="dnp"/></comp>
<comp ref="R5"><value>2k2</value><libsource part="R"/><fields><field name="MPN">RC0603-2K2</field></fields><property name="MPN" value="RC0603-2K2"/></comp>
<comp ref="R9"><value>47k</value><footprint>R_0603</footprint><libsource part="R"/><fields><field name="MPN">RC0603</field></fields><property name="MPN" value="RC0603"/><property name="dnp"/></comp>
</components><nets>
<net code="1" name="+5V"><node ref="U1" pin="1"/><node ref="J1" pin="1"/><node ref="R5" pin="1"/></net>
<net code="2" name="GND"><node ref="U1" pin="2"/><node ref="J1" pin="2"/><node ref="R1" pin="1"/><node ref="R9" pin="2"/></net>
<net code="3" name="BASE"><node ref="U1" pin="3"/><node ref="J1" pin="3"/><node ref="R9" pin="1"/></net>
<net code="4" name="KEY"><node ref="U1" pin="4"/><node ref="J1" pin="4"/><node ref="R1" pin="2"/></net>
<net code="5" name="TEMP"><node ref="U1" pin="5"/><node ref="J1" pin="5"/><node ref="R5" pin="2"/></net>
</nets></export>
