<export version="E"><components>
<comp ref="J1"><value>Plug</value><libsource part="Conn"/></comp>
<comp ref="R1"><value>10K 250MW</value><libsource part="R_Small"/></comp>
<comp ref="R2"><value>47  1/4 w</value><libsource part="R_Small_US_2"/></comp>
<comp ref="R3"><value>10 m FILM</value><libsource part="R"/></comp>
<comp ref="Y1"><value>16 mhz</value><libsource part="Crystal_Small"/></comp>
<comp ref="F1"><value>500 MA</value><libsource part="Fuse_1"/></comp>
<comp ref="C1"><value>10u</value><libsource part="C_Polarized_US"/></comp>
<comp ref="C2"><value>10u</value><libsource part="C_Polarized"/></comp>
<comp ref="D2"><value>12V</value><libsource part="D_Zener_Small"/></comp>
<comp ref="D1"><value>12V</value><libsource part="D_TVS"/></comp>
</components><nets>
<net code="1" name="GND"><node ref="J1" pin="1"/><node ref="R1" pin="2"/><node ref="R2" pin="2"/><node ref="R3" pin="2"/><node ref="Y1" pin="2"/><node ref="F1" pin="2"/><node ref="C1" pin="2"/><node ref="C2" pin="2"/><node ref="D2" pin="2"/><node ref="D1" pin="2"/></net>
<net code="2" name="S1"><node ref="J1" pin="2"/><node ref="R1" pin="1"/><node ref="C1" pin="1"/><node ref="C2" pin="1"/><node ref="D2" pin="1"/><node ref="D1" pin="1"/></net>
<net code="3" name="S2"><node ref="J1" pin="3"/><node ref="R2" pin="1"/></net>
<net code="4" name="S3"><node ref="J1" pin="4"/><node ref="R3" pin="1"/></net>
<net code="5" name="S4"><node ref="J1" pin="5"/><node ref="Y1" pin="1"/></net>
<net code="6" name="S5"><node ref="J1" pin="6"/><node ref="F1" pin="1"/></net>
</nets></export>
