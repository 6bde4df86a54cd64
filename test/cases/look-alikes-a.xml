<export version="E"><components>
<comp ref="J1"><value>Power</value><libsource part="Conn"/></comp>
<comp ref="C1"><value>100n</value><libsource part="C"/><fields><field name="MPN">GRM188</field></fields><property name="MPN" value="GRM188"/></comp>
<comp ref="C2"><value>100n</value><libsource part="C"/><fields><field name="MPN">GRM188</field></fields><property name="MPN" value="GRM188"/></comp>
<comp ref="C3"><value>100n</value><libsource part="C"/><fields><field name="MPN">GRM188</field></fields><property name="MPN" value="GRM188"/><property name="dnp"/></comp>
<comp ref="C4"><value>100n</value><libsource part="C"/><fields><field name="MPN">CL10B</field></fields><property name="MPN" value="CL10B"/></comp>
</components><nets>
<net code="1" name="+5V"><node ref="J1" pin="1"/><node ref="C1" pin="1"/><node ref="C2" pin="1"/><node ref="C3" pin="1"/><node ref="C4" pin="1"/></net>
<net code="2" name="GND"><node ref="J1" pin="2"/><node ref="C1" pin="2"/><node ref="C2" pin="2"/><node ref="C3" pin="2"/><node ref="C4" pin="2"/></net>
</nets></export>
