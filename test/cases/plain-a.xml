<export version="E"><components>
<comp ref="J1"><value>Plug</value><libsource part="Conn"/></comp>
<comp ref="C1"><value>100n</value><footprint>Capacitor_SMD:C_0603</footprint><libsource part="C"/></comp>
<comp ref="C2"><value>10u</value><footprint>Capacitor_SMD:C_0805</footprint><libsource part="C"/></comp>
<comp ref="L1"><value>22u</value><footprint>L_1210</footprint><libsource part="L_Small"/></comp>
</components><nets>
<net code="1" name="GND"><node ref="J1" pin="1"/><node ref="C1" pin="2"/><node ref="C2" pin="2"/><node ref="L1" pin="2"/></net>
<net code="2" name="S1"><node ref="J1" pin="2"/><node ref="C1" pin="1"/></net>
<net code="3" name="S2"><node ref="J1" pin="3"/><node ref="C2" pin="1"/></net>
<net code="4" name="S3"><node ref="J1" pin="4"/><node ref="L1" pin="1"/></net>
</nets></export>
