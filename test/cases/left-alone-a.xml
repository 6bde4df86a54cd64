<export version="E"><components>
<comp ref="J1"><value>Plug</value><libsource part="Conn"/></comp>
<comp ref="R1"><value>470</value><libsource part="R"/></comp>
<comp ref="D1"><value>Red</value><libsource part="LED"/></comp>
</components><nets>
<net code="1" name="RUN"><node ref="J1" pin="1"/><node ref="R1" pin="1"/></net>
<net code="2" name="GND"><node ref="J1" pin="2"/><node ref="D1" pin="1"/></net>
<net code="3" name="LAMP"><node ref="R1" pin="2"/><node ref="D1" pin="2"/></net>
</nets></export>
