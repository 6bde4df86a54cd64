<export version="E"><components>
<comp ref="J3"><value>Plug</value><libsource part="Conn"/></comp>
<comp ref="J1"><value>Tab</value><libsource part="Tab"/></comp>
<comp ref="J2"><value>Tab</value><libsource part="Tab"/></comp>
<comp ref="D1"><value>Green</value><libsource part="LED"/></comp>
<comp ref="D2"><value>Red</value><libsource part="LED"/></comp>
</components><nets>
<net code="1" name="GND"><node ref="J3" pin="1"/><node ref="D1" pin="1"/><node ref="D2" pin="1"/></net>
<net code="2" name="RUN"><node ref="J1" pin="1"/><node ref="D1" pin="2"/></net>
<net code="3" name="WAIT"><node ref="J2" pin="1"/><node ref="D2" pin="2"/></net>
</nets></export>
