<export version="E"><components>
<comp ref="J1"><value>Plug</value><libsource part="Conn"/></comp>
<comp ref="R1"><value>10M Wirewound</value><libsource part="R"/></comp>
<comp ref="R2"><value>Shunt 10M</value><libsource part="R"/></comp>
<comp ref="R3"><value>1 m HV</value><libsource part="R"/></comp>
<comp ref="R4"><value>471/4W</value><libsource part="R"/></comp>
<comp ref="R5"><value>100 .1%</value><libsource part="R"/></comp>
<comp ref="U1"><value>lm35m</value><libsource part="Sensor"/></comp>
</components><nets>
<net code="1" name="GND"><node ref="J1" pin="1"/><node ref="R1" pin="2"/><node ref="R2" pin="2"/><node ref="R3" pin="2"/><node ref="R4" pin="2"/><node ref="R5" pin="2"/><node ref="U1" pin="2"/></net>
<net code="2" name="S1"><node ref="J1" pin="2"/><node ref="R1" pin="1"/></net>
<net code="3" name="S2"><node ref="J1" pin="3"/><node ref="R2" pin="1"/></net>
<net code="4" name="S3"><node ref="J1" pin="4"/><node ref="R3" pin="1"/></net>
<net code="5" name="S4"><node ref="J1" pin="5"/><node ref="R4" pin="1"/></net>
<net code="6" name="S5"><node ref="J1" pin="6"/><node ref="R5" pin="1"/></net>
<net code="7" name="S6"><node ref="J1" pin="7"/><node ref="U1" pin="1"/></net>
</nets></export>
