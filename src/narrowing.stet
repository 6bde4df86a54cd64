// Narrows the suspects down to the one that was edited.
//
// With the edited pins hidden, the two boards are the same. So all suspects are hidden at first,
// and the colors of what's left sort them into classes. If one class has lost a member to another,
// the rest are innocent. If not, each half of the classes is taken to be innocent in turn. Showing
// the innocent pins makes for finer colors, until few suspects remain.
import ./identical { pair_islands }
import ./pinned { Pinned }
import ./region { Color, Pair, Region, mix, refine_together }
import ./suspects { Edit, Suspect }
import ./symmetry { shape_of }

// One board, with the suspects that are still hidden.
pub type Side { board: read Pinned, colors: List<Color>, suspects: List<Suspect> }

pub fn Side.of(board: Pinned, take suspects: List<Suspect>) -> Side {
  Side { board, colors: board.colors, suspects }
}

fn Side.class_of(self, suspect: Suspect) -> Color {
  var nets: Color = 0
  for at in suspect.pins {
    pin = @board.pins[at]
    nets = nets +% mix(pin.color, @colors[pin.net])
  }

  mix(@colors[suspect.part], nets)
}

fn Side.without_suspects(self) -> Region {
  @board.region(@colors, @suspects.flat_map(suspect => suspect.pins))
}

fn Side.with_only(self, classes: Set<Color>) -> Side {
  Side { ..self, suspects: @suspects.filter(suspect => classes.has(@class_of(suspect))) }
}

// The class that the edited suspect may be in on the old board, and then its class on the new one.
type Lead = (Color, Color)

// Pairs every node of the two boards, if editing one of the suspects is all that it takes.
pub fn narrow(change: Edit, take before: Side, take after: Side) -> List<Pair>? {
  var old_rest = before.without_suspects(), new_rest = after.without_suspects()
  if not refine_together(edit old_rest, edit new_rest) { return none }
  (before.colors, after.colors) = (take old_rest.colors, take new_rest.colors)

  leads = leads_of(before, after)
  for half in [leads[..leads.size / 2], leads[leads.size / 2..]] {
    if half.is_empty() { continue }
    classes = Set.of(half.flat_map(((from, to)) => [from, to]))
    (old_half, new_half) = (before.with_only(classes), after.with_only(classes))

    // If that clears no suspect, the colors are as fine as they'll get.
    if old_half.suspects.size == before.suspects.size {
      return try_each(change, before, after, half[0])
    }

    if narrow(change, old_half, new_half) is some(pairs) { return pairs }
  }

  none
}

fn leads_of(before: Side, after: Side) -> List<Lead> {
  old_classes = before.suspects.group_by(suspect => before.class_of(suspect))
  new_classes = after.suspects.group_by(suspect => after.class_of(suspect))
  leads: List<Lead> = match (excess(old_classes, new_classes), excess(new_classes, old_classes)) {
    ([from], [to]) => [(from, to)]
    ([], []) => {
      // The pin went between two nets of one color, so they have unequal shares of its class.
      uneven = before.uneven_classes(old_classes).union(after.uneven_classes(new_classes))
      uneven.map(class => (class, class))
    }
    else => []
  }

  leads.filter(((from, to)) => {
    [old_classes[from], new_classes[to]].all(class => class.any(suspect => not suspect.is_excused))
  })
}

type Classes = Map<Color, List<Suspect>>

// A color for each suspect that the first board has more of.
fn excess(first: Classes, second: Classes) -> List<Color> {
  var colors = List<Color>()
  for color, class in first {
    colors.grow_by(max(class.size - (second.get(color)?.size else 0), 0), color)
  }

  colors
}

// The classes whose pins aren't spread equally over the nets of one color.
fn Side.uneven_classes(self, classes: Classes) -> Set<Color> {
  var net_counts = Map<Color, Int>(), uneven = Set<Color>()
  for color in @colors { net_counts.increment(color) }
  for color, class in classes {
    var shares = Map<(Size, Color), Int>()
    for at in class.flat_map(suspect => suspect.pins) {
      shares.increment((@board.pins[at].net, @board.pins[at].color))
    }

    if shares.any(((net, _), share) => share * net_counts[@colors[net]] != class.size) {
      uneven.add(color)
    }
  }

  uneven
}

// What's done to one board to see if it's then like the other. The numbers are positions of pins.
type Alteration = as_it_is | without(List<Size>) | swapped(Size, Size)

// A moved pin or a removed part is taken off both boards. A reversal is made on the old one alone.
fn alterations(
  change: Edit,
  before: Side,
  after: Side,
  lead: Lead,
) -> (List<Alteration>, List<Alteration>) {
  match change {
    :move_pin | :removal => (
      before.unlike(lead.0).map(suspect => Alteration.without(suspect.pins)),
      after.unlike(lead.1).map(suspect => Alteration.without(suspect.pins)),
    )
    :reversal => (
      before.unlike(lead.0).map(suspect => Alteration.swapped(suspect.pins[0], suspect.pins[1])),
      [:as_it_is],
    )
  }
}

// Tries the edit on each suspect that's left.
fn try_each(change: Edit, before: Side, after: Side, lead: Lead) -> List<Pair>? {
  (old_alterations, new_alterations) = alterations(change, before, after, lead)
  by_glance = new_alterations.group_by(alteration => glance(after.altered(alteration)))
  for alteration in old_alterations {
    for other in by_glance.get(glance(before.altered(alteration))) else [] {
      var first = before.altered(alteration), second = after.altered(other)
      if not refine_together(edit first, edit second) { continue }
      pairs = pair_islands(first.islands(), second.islands())
      if pairs.size == first.ids.size { return pairs }
    }
  }

  none
}

// The suspects of one class that aren't excused, and only one part's among look-alikes.
fn Side.unlike(self, class: Color) -> List<Suspect> {
  suspects = @suspects.filter(suspect => not suspect.is_excused and @class_of(suspect) == class)
  if suspects.size == 1 { return suspects }
  repeats = Set.of(shape_of(@board.region(@colors)).look_alikes().flat_map(group => group[1..]))
  suspects.filter(suspect => not repeats.has(suspect.part))
}

fn Side.altered(self, alteration: Alteration) -> Region {
  match alteration {
    :as_it_is => @board.region(@colors)
    :without(pins) => @board.region(@colors, pins)
    :swapped(first, second) => {
      var board = copy @board
      board.pins[first].net = @board.pins[second].net
      board.pins[second].net = @board.pins[first].net
      board.region(@colors)
    }
  }
}

// These are enough to tell most wrong suspects apart. Refining to the end could take a thousand
// rounds, on a long chain. The number affects only the speed.
const rounds_in_a_glance = 8

fn glance(take piece: Region) -> Color {
  for _ in 0..rounds_in_a_glance { piece.refine_once() }
  piece.fingerprint()
}
