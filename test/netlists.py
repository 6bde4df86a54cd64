# Writes netlists for the scripts in this folder.


# A part is a value, a footprint and the nets of its pins, and then any more XML that it holds. The
# parts get new names, with the 1k resistors facing either way. `label` names each net, and without
# it they all have automatic names.
def write_netlist(path, parts, rng, label=None):
    components, nets = [], {}
    for number, (value, footprint, wired, *details) in enumerate(rng.sample(parts, len(parts))):
        package = f"<footprint>{footprint}</footprint>" if footprint else ""
        components.append(
            f'<comp ref="X{number}"><value>{value}</value>{package}{"".join(details)}</comp>')
        for pin, net in enumerate(rng.sample(wired, 2) if value == "1k" else wired, 1):
            nets.setdefault(net, []).append(f'<node ref="X{number}" pin="{pin}"/>')
    with open(path, "w") as file:
        file.write(f"<export><components>{''.join(components)}</components><nets>")
        for number, (net, nodes) in enumerate(nets.items()):
            name = label(net) if label else f"Net-({number})"
            file.write(f'<net name="{name}">{"".join(nodes)}</net>')
        file.write("</nets></export>")


DNP = '<property name="dnp"/>'
