<export version="E"><components>
<comp ref="J2"><value>Power</value><libsource part="Conn"/></comp>
<comp ref="U1"><value>RL78</value><libsource part="RL78"/></comp>
<comp ref="R3"><value>0R</value><footprint>R_0603</footprint><libsource part="R"/></comp>
<comp ref="R4"><value>0R</value><footprint>R_0603</footprint><libsource part="R"/><property name="dnp"/></comp>
</components><nets>
<net code="1" name="+5V"><node ref="J2" pin="1"/><node ref="U1" pin="1"/><node ref="R4" pin="1"/></net>
<net code="2" name="GND"><node ref="J2" pin="2"/><node ref="U1" pin="2"/><node ref="R3" pin="1"/></net>
<net code="3" name="MODEL"><node ref="U1" pin="3"/><node ref="R3" pin="2"/><node ref="R4" pin="2"/></net>
</nets></export>
