<export version="E"><components>
<comp ref="J1"><value>Plug</value><libsource part="Conn"/></comp>
<comp ref="C7"><value>100n</value><libsource part="C"/></comp>
</components><nets>
<net code="1" name="GND"><node ref="J1" pin="1"/><node ref="C7" pin="2"/></net>
<net code="2" name="S1"><node ref="J1" pin="2"/><node ref="C7" pin="1"/></net>
<net code="3" name="SPARE"><node ref="C7" pin="1"/></net></nets></export>
