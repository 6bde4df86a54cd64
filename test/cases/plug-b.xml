<export version="E"><components>
<comp ref="J1"><value>Plug</value><libsource part="Conn"/></comp>
<comp ref="D1"><value>White</value><libsource part="LED"/></comp>
<comp ref="D2"><value>White</value><libsource part="LED"/></comp>
<comp ref="D3"><value>White</value><libsource part="LED"/></comp>
<comp ref="D4"><value>White</value><libsource part="LED"/></comp>
<comp ref="D5"><value>White</value><libsource part="LED"/></comp>
<comp ref="D6"><value>White</value><libsource part="LED"/></comp>
<comp ref="D7"><value>White</value><libsource part="LED"/></comp>
<comp ref="D8"><value>White</value><libsource part="LED"/></comp>
</components><nets>
<net code="1" name="Net-(N0)"><node ref="J1" pin="2"/><node ref="D1" pin="2"/><node ref="D2" pin="2"/><node ref="D3" pin="2"/><node ref="D4" pin="2"/></net>
<net code="2" name="Net-(N2)"><node ref="J1" pin="1"/><node ref="D5" pin="1"/><node ref="D6" pin="1"/><node ref="D7" pin="1"/><node ref="D8" pin="1"/></net>
<net code="3" name="Net-(N1)"><node ref="D1" pin="1"/><node ref="D2" pin="1"/><node ref="D3" pin="1"/><node ref="D4" pin="1"/><node ref="D5" pin="2"/><node ref="D6" pin="2"/><node ref="D7" pin="2"/><node ref="D8" pin="2"/></net>
</nets></export>
