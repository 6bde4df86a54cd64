<export version="E"><components>
<comp ref="J1"><value>Plug</value><libsource part="Conn"/></comp>
<comp ref="C4"><value>100nF</value><libsource part="C"/></comp>
<comp ref="C5"><value>10UF</value><libsource part="C"/></comp>
<comp ref="C6"><value>100NF</value><libsource part="C"/></comp>
</components><nets>
<net code="1" name="+5V"><node ref="J1" pin="1"/><node ref="C4" pin="1"/><node ref="C5" pin="1"/><node ref="C6" pin="1"/></net>
<net code="2" name="GND"><node ref="J1" pin="2"/><node ref="C4" pin="2"/><node ref="C5" pin="2"/><node ref="C6" pin="2"/></net>
</nets></export>
