<export version="E"><components>
<comp ref="J1"><value>Plug</value><libsource part="Conn"/><fields><field name="MPN"> B3B-XH </field></fields></comp>
<comp ref="C1"><value>100n</value><libsource part="C"/><fields><field name="MPN">GRM188</field></fields><property name="MPN" value="GRM188"/></comp>
<comp ref="D1"><value>1N4148</value><libsource part="D"/><fields><field name="Voltage">~</field></fields><property name="Voltage" value="~"/></comp>
<comp ref="R1"><value>10k</value><libsource part="R"/><property name="MPN" value="RC0603-10K"/></comp>
<comp ref="R2"><value>1k</value><libsource part="R"/><fields><field name="MPN">RC0603-1K</field><field name="Price">0.01</field></fields><property name="MPN" value="RC0603-1K"/><property name="Price" value="0.01"/></comp>
<comp ref="R10"><value>22k</value><libsource part="R"/><fields><field name="MPN">RC0603-22K</field></fields><property name="MPN" value="RC0603-22K"/></comp>
</components>
<libparts><libpart lib="Device" part="C"><fields><field name="Voltage">16V</field></fields></libpart></libparts>
<nets>
<net code="1" name="A"><node ref="J1" pin="1"/><node ref="C1" pin="1"/><node ref="R1" pin="1"/><node ref="R10" pin="1"/></net>
<net code="2" name="B"><node ref="J1" pin="2"/><node ref="C1" pin="2"/><node ref="D1" pin="1"/><node ref="R2" pin="1"/><node ref="R10" pin="2"/></net>
<net code="3" name="C"><node ref="J1" pin="3"/><node ref="D1" pin="2"/><node ref="R1" pin="2"/><node ref="R2" pin="2"/></net>
</nets></export>
