<export version="E"><components>
<comp ref="J1"><value>Plug</value><libsource part="Conn"/><property name="MPN" value="B3B-XH"/></comp>
<comp ref="C5"><value>100n</value><libsource part="C"/><fields><field name="MPN">CL10B</field><field name="Voltage">50V</field></fields><property name="MPN" value="CL10B"/><property name="Voltage" value="50V"/></comp>
<comp ref="D1"><value>1N4148</value><libsource part="D"/><property name="DNP" value=""/><property name="exclude_from_bom"/></comp>
<comp ref="R1"><value>10k</value><libsource part="R"/><fields><field name="MPN">ERJ3-10K</field></fields></comp>
<comp ref="R3"><value>1k</value><libsource part="R"/><fields><field name="MPN">RC0603-1K</field><field name="Price">0.02</field></fields><property name="MPN" value="RC0603-1K"/><property name="Price" value="0.02"/></comp>
<comp ref="R2"><value>22k</value><libsource part="R"/></comp>
</components>
<libparts><libpart lib="Device" part="C"><fields><field name="Voltage">16V</field></fields></libpart></libparts>
<nets>
<net code="1" name="A"><node ref="J1" pin="1"/><node ref="C5" pin="1"/><node ref="R1" pin="1"/><node ref="R2" pin="1"/></net>
<net code="2" name="B"><node ref="J1" pin="2"/><node ref="C5" pin="2"/><node ref="D1" pin="1"/><node ref="R3" pin="1"/><node ref="R2" pin="2"/></net>
<net code="3" name="C"><node ref="J1" pin="3"/><node ref="D1" pin="2"/><node ref="R1" pin="2"/><node ref="R3" pin="2"/></net>
</nets></export>
