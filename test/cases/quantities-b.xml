<export version="E"><components>
<comp ref="J1"><value>Plug</value><libsource part="Conn"/></comp>
<comp ref="C1"><value>100nF</value><libsource part="C"/></comp>
<comp ref="R1"><value>4.7k</value><libsource part="R"/></comp>
<comp ref="R2"><value>10K</value><footprint>R_0805</footprint><libsource part="R"/></comp>
<comp ref="D1"><value>Red</value><footprint>led_0603</footprint><libsource part="LED"/></comp>
</components><nets>
<net code="1" name="+5V"><node ref="J1" pin="1"/><node ref="C1" pin="1"/><node ref="R1" pin="1"/></net>
<net code="2" name="GND"><node ref="J1" pin="2"/><node ref="C1" pin="2"/><node ref="R2" pin="2"/><node ref="D1" pin="2"/></net>
<net code="3" name="KEY"><node ref="J1" pin="3"/><node ref="R1" pin="2"/><node ref="R2" pin="1"/><node ref="D1" pin="1"/></net>
</nets></export>
