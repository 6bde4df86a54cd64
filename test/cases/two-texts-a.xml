<export version="E"><components>
<comp ref="J1"><value>Power</value><libsource part="Conn"/></comp>
<comp ref="C7"><value>100n</value><libsource part="C"/><fields><field name="MPN">GRM188</field></fields><property name="MPN" value="GRM188"/></comp>
</components><nets>
<net code="1" name="+5V"><node ref="J1" pin="1"/><node ref="C7" pin="1"/></net>
<net code="2" name="GND"><node ref="J1" pin="2"/><node ref="C7" pin="2"/></net>
</nets></export>
