<export version="E"><components>
<comp ref="J1"><value>Power</value><libsource part="Conn"/></comp>
<comp ref="D1"><value>Red</value><libsource part="LED"/></comp>
<comp ref="D2"><value>Red</value><libsource part="LED"/></comp>
<comp ref="R1"><value>470</value><libsource part="R"/><fields><field name="MPN">RC0603</field></fields><property name="MPN" value="RC0603"/></comp>
<comp ref="R2"><value>470</value><libsource part="R"/><fields><field name="MPN">ERJ3</field></fields><property name="MPN" value="ERJ3"/></comp>
</components><nets>
<net code="1" name="+5V"><node ref="J1" pin="1"/><node ref="R1" pin="1"/><node ref="R2" pin="1"/></net>
<net code="2" name="GND"><node ref="J1" pin="2"/><node ref="D1" pin="1"/><node ref="D2" pin="1"/></net>
<net code="3" name="RUN"><node ref="D1" pin="2"/><node ref="R1" pin="2"/></net>
<net code="4" name="WAIT"><node ref="D2" pin="2"/><node ref="R2" pin="2"/></net>
</nets></export>
