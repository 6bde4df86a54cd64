// Which names are drawings of one symbol, and what symbols do to a notice.
import random { Rng }
import server/scenarios { CommandResult }
import ./accounts { notice, renumbered_notice }
import ./command { compare, drawn_netlist, expect_case, with_tool }
import ./netlist { Netlist }
import ./samples { Item, jumble }

test "any run of _Small, _US and numbers at the end is only a way of drawing a symbol" {
  name = each("R", "D_Zener", "Conn_01x02", "R_Small_Photo", "US", "4017")
  endings = each("", "_Small", "_US", "_007") + each("", "_Small", "_US", "_2") + each("", "_1")
  expect Symbol.of(name + endings).name == name
}

test "an ending other than _Small, _US or a number makes another symbol" {
  other = each("r", "R1", "R_", "R__1", "R_1a", "R_small", "R_us", "RSmall", "R_Small_", "R_US_X")
  expect Symbol.of(other) != Symbol.of("R")
}

test "another symbol is a substitution, and is named if nothing else shows why" with scenarios {
  expected = """
    The circuit has changed.

    Substituted parts (5)
      D1 -> D1: 12V [D_SMA] becomes 12V [D_SMA], as symbol "D_Zener" becomes "D_TVS"
      D2 -> D2: 1N4148 becomes 1N5819
      F1 -> F2: 500mA becomes 500 mA, as symbol "Fuse_Small" becomes "Polyfuse"
      R1 -> R1: 10k becomes 10k, which has a direction
      SW1 -> SW1: Push becomes Push, as symbol "SW_Push" becomes ""

    """
  expect_case("symbols", "", CommandResult { exit_code: 1, stdout: expected })
}

test "if one file gives no symbols, none are compared" with scenarios {
  expected = "The circuit is unchanged.\n\nRenamed parts (1)\n  D1 -> D4: 12V [D_SMA]\n"
  expect_case("no-symbols", "", CommandResult { exit_code: 0, stdout: expected })
}

test "symbols tell look-alikes apart, but drawings of one symbol don't" with scenarios {
  expected = """
    The circuit is unchanged.

    Groups of ambiguous parts (1)
      C1, C2 -> C1, C2: 10u

    Renamed parts (2)
      D1 -> D2: 12V
      D2 -> D1: 12V

    """
  expect_case("redrawn", "", CommandResult { exit_code: 0, stdout: expected })
}

test "side by side, substitutes of one value are told apart by their symbols" {
  text = notice(
    "J1 plug XH V G; D1 12V SMA V G @D_Zener; D2 12V SMA V G @D_TVS",
    "J1 plug XH V G; D3 12V SMB V G @D_TVS; D4 12V SMB V G @D_Zener",
  )
  expect text.ends_with("""
      D1 -> D4: 12V [SMA] becomes 12V [SMB]
      D2 -> D3: 12V [SMA] becomes 12V [SMB]

    """)
}

// Gives all parts of one value the same symbol, and leaves the resistors plain.
fn with_symbols(items: [Item]) -> List<Item> {
  items.map(entry => {
    Item { ..entry, details: if entry.footprint == "R_0603" { "@R" } else { "@S{entry.value}" } }
  })
}

test "symbols that tell no parts apart leave the notice as it was" (seed: u32) {
  set_time_limit(120s)
  var rng = random.new(seed)
  (original, revised) = (jumble(10, 6, edit rng), jumble(10, 6, edit rng))
  expect renumbered_notice(with_symbols(original), with_symbols(revised), seed)
    == renumbered_notice(original, revised, seed)
}

fn redrawn(take listed: Netlist, edit rng: Rng) -> Netlist {
  for edit part in listed.components {
    for _ in 0..rng.below(3) { part.symbol += ["_Small", "_US", "_1"][rng.below(3)] }
  }

  listed
}

test "redrawing is never a change, whichever drawing is named as plain" (seed: u32) with scenarios {
  set_time_limit(120s)
  var rng = random.new(seed)
  listed = drawn_netlist(edit rng)
  (before, after) = (redrawn(copy listed, edit rng), redrawn(listed, edit rng))
  plain = (if rng.chance(0.5) { before } else { after }).components[0].symbol
  with_tool(() => {
    expect compare(before, after, "--plain {plain}").exit_code == 0
  })
}
