<export version="E"><components>
<comp ref="J1"><value>Plug</value><libsource part="Conn"/></comp>
<comp ref="C1"><value>100N</value><libsource part="C"/></comp>
<comp ref="C2"><value>220N</value><libsource part="C"/></comp>
</components><nets>
<net code="1" name="+5V"><node ref="J1" pin="1"/><node ref="C1" pin="1"/><node ref="C2" pin="1"/></net>
<net code="2" name="GND"><node ref="J1" pin="2"/><node ref="C1" pin="2"/><node ref="C2" pin="2"/></net>
</nets></export>
