<export version="E"><components>
<comp ref="J1"><value>Plug</value><libsource part="Conn"/></comp>
<comp ref="C1"><value>100n</value><libsource part="C"/></comp>
<comp ref="D1"><value>12V</value><footprint>D_SMA</footprint><libsource part="D_Zener"/></comp>
<comp ref="D2"><value>1N4148</value><libsource part="D"/></comp>
<comp ref="F1"><value>500mA</value><libsource part="Fuse_Small"/></comp>
<comp ref="R1"><value>10k</value><libsource part="R"/></comp>
<comp ref="SW1"><value>Push</value><libsource part="SW_Push"/></comp>
</components><nets>
<net code="1" name="GND"><node ref="J1" pin="1"/><node ref="C1" pin="2"/><node ref="D1" pin="2"/><node ref="D2" pin="2"/><node ref="F1" pin="2"/><node ref="R1" pin="2"/><node ref="SW1" pin="2"/></net>
<net code="2" name="S1"><node ref="J1" pin="2"/><node ref="C1" pin="1"/></net>
<net code="3" name="S2"><node ref="J1" pin="3"/><node ref="D1" pin="1"/></net>
<net code="4" name="S3"><node ref="J1" pin="4"/><node ref="D2" pin="1"/></net>
<net code="5" name="S4"><node ref="J1" pin="5"/><node ref="F1" pin="1"/></net>
<net code="6" name="S5"><node ref="J1" pin="6"/><node ref="R1" pin="1"/></net>
<net code="7" name="S6"><node ref="J1" pin="7"/><node ref="SW1" pin="1"/></net>
</nets></export>
