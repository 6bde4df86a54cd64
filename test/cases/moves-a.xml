<export version="E"><components>
<comp ref="J1"><value>Plug</value><libsource part="Conn"/></comp>
<comp ref="U1"><value>RL78</value><libsource part="MCU"/></comp>
<comp ref="R1"><value>1k</value><libsource part="R"/></comp>
<comp ref="R2"><value>10k</value><libsource part="R"/></comp>
</components><nets>
<net code="1" name="VCC"><node ref="J1" pin="1"/><node ref="U1" pin="1"/><node ref="R2" pin="2"/></net>
<net code="2" name="GND"><node ref="J1" pin="2"/><node ref="U1" pin="2"/><node ref="R1" pin="2"/></net>
<net code="3" name="DRIVE"><node ref="U1" pin="3"/><node ref="R1" pin="1"/></net>
<net code="4" name="SENSE"><node ref="U1" pin="4"/><node ref="R2" pin="1"/></net>
</nets></export>
