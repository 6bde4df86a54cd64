<export version="E"><components>
<comp ref="J1"><value>Harness</value><libsource part="Conn"/></comp>
<comp ref="U1"><value>RL78</value><libsource part="RL78"/></comp>
<comp ref="R1"><value>1k</value><libsource part="R"/></comp>
<comp ref="Q1"><value>BC817</value><libsource part="Q_NPN"/></comp>
<comp ref="K1"><value>G5Q</value><libsource part="Relay"/></comp>
<comp ref="R2"><value>1k</value><libsource part="R"/><property name="dnp"/></comp>
<comp ref="Q2"><value>BC817</value><libsource part="Q_NPN"/><property name="dnp"/></comp>
<comp ref="K2"><value>G5Q</value><libsource part="Relay"/><property name="dnp"/></comp>
</components><nets>
<net code="1" name="+12V"><node ref="J1" pin="1"/><node ref="U1" pin="1"/><node ref="K1" pin="1"/><node ref="K2" pin="1"/></net>
<net code="2" name="GND"><node ref="J1" pin="2"/><node ref="U1" pin="2"/><node ref="Q1" pin="2"/><node ref="Q2" pin="2"/></net>
<net code="3" name="Net-(R1-Pad1)"><node ref="U1" pin="3"/><node ref="R1" pin="1"/></net>
<net code="4" name="Net-(R2-Pad1)"><node ref="U1" pin="4"/><node ref="R2" pin="1"/></net>
<net code="5" name="Net-(Q1-B)"><node ref="R1" pin="2"/><node ref="Q1" pin="1"/></net>
<net code="6" name="Net-(Q1-C)"><node ref="Q1" pin="3"/><node ref="K1" pin="2"/></net>
<net code="7" name="Net-(Q2-B)"><node ref="R2" pin="2"/><node ref="Q2" pin="1"/></net>
<net code="8" name="Net-(Q2-C)"><node ref="Q2" pin="3"/><node ref="K2" pin="2"/></net>
</nets></export>
