<export version="E"><components>
<comp ref="J1"><value>Plug</value><libsource part="Conn"/></comp>
<comp ref="R1"><value>1k</value><libsource part="R"/></comp>
<comp ref="R2"><value>10k</value><libsource part="R"/></comp>
<comp ref="Q1"><value>BC817</value><libsource part="Q_NPN"/></comp>
<comp ref="D1"><value>1N4148</value><libsource part="D"/></comp>
<comp ref="K1"><value>G5Q 12V</value><libsource part="Relay"/></comp>
<comp ref="C1"><value>100nF</value><libsource part="C"/></comp>
</components><nets>
<net code="1" name="+12V"><node ref="J1" pin="1"/><node ref="D1" pin="1"/><node ref="K1" pin="1"/><node ref="C1" pin="1"/></net>
<net code="2" name="GND"><node ref="J1" pin="2"/><node ref="R2" pin="2"/><node ref="Q1" pin="2"/><node ref="C1" pin="2"/></net>
<net code="3" name="DRIVE"><node ref="J1" pin="3"/><node ref="R1" pin="1"/></net>
<net code="4" name="BASE"><node ref="R1" pin="2"/><node ref="R2" pin="1"/><node ref="Q1" pin="1"/></net>
<net code="5" name="COIL"><node ref="Q1" pin="3"/><node ref="D1" pin="2"/><node ref="K1" pin="2"/></net>
</nets></export>
