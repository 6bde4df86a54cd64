<export version="E"><components>
<comp ref="J1"><value>Plug</value><libsource part="Conn"/></comp>
<comp ref="C1"><value>100N</value><libsource part="C"/><fields><field name="Voltage">50v</field></fields><property name="Voltage" value="50v"/></comp>
<comp ref="R1"><value>1K</value><libsource part="R"/><property name="dnp"/></comp>
<comp ref="R2"><value>10 K</value><libsource part="R"/></comp>
<comp ref="D1"><value>Bzx84 c5v1</value><libsource part="D"/></comp>
</components><nets>
<net code="1" name="+5V"><node ref="J1" pin="1"/><node ref="C1" pin="1"/><node ref="R1" pin="1"/></net>
<net code="2" name="GND"><node ref="J1" pin="2"/><node ref="C1" pin="2"/><node ref="R2" pin="2"/><node ref="D1" pin="2"/></net>
<net code="3" name="KEY"><node ref="J1" pin="3"/><node ref="R1" pin="2"/><node ref="R2" pin="1"/><node ref="D1" pin="1"/></net>
</nets></export>
