<export version="E"><components>
<comp ref="J1"><value>Plug</value></comp>
<comp ref="D4"><value>12V</value><footprint>D_SMA</footprint><property name="MPN">SMAZ12</property></comp>
<comp ref="R1"><value>10k</value><footprint>R_0603</footprint></comp>
</components><nets>
<net code="1" name="GND"><node ref="J1" pin="1"/><node ref="D4" pin="2"/><node ref="R1" pin="2"/></net>
<net code="2" name="S1"><node ref="J1" pin="2"/><node ref="D4" pin="1"/></net>
<net code="3" name="S2"><node ref="J1" pin="3"/><node ref="R1" pin="1"/></net>
</nets></export>
