<export version="E"><components>
<comp ref="J1"><value>Plug</value><libsource part="Conn"/></comp>
<comp ref="R3"><value>0R</value><libsource part="R"/></comp>
<comp ref="R1"><value>10MW</value><libsource part="R"/></comp>
<comp ref="R2"><value>10MW</value><libsource part="R"/></comp>
</components><nets>
<net code="1" name="GND"><node ref="J1" pin="1"/><node ref="R3" pin="2"/><node ref="R1" pin="2"/><node ref="R2" pin="2"/></net>
<net code="2" name="S1"><node ref="J1" pin="2"/><node ref="R3" pin="1"/></net>
<net code="3" name="S2"><node ref="J1" pin="3"/><node ref="R1" pin="1"/></net>
<net code="4" name="S3"><node ref="J1" pin="4"/><node ref="R2" pin="1"/></net>
</nets></export>
