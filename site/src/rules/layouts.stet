// Numbers the ways that a corral's ropes can be tied, as a search comes across them. The search
// meets each layout with many different loads, so its legal retyings are only worked out once.
import ./corral { Corral, Retying, possible_ropes }
import ./ropes { Post, Rope }

pub type Layouts {
  gaps: List<Rope>,
  corrals: List<Corral> = [],
  numbers: Map<Int, Size> = Map(),
  known_retyings: Map<Size, List<(Retying, Size)>> = Map(),
}

// The corral that it starts from is layout 0.
pub fn Layouts.new(start: Corral) -> Layouts {
  var layouts = Layouts { gaps: possible_ropes(start.cart, start.herd) }
  _ = layouts.add(start)
  layouts
}

pub fn Layouts.corral(self, layout: Size) -> read Corral { @corrals[layout] }

// Each legal retying, with the layout that it leads to.
pub fn Layouts.retyings(edit self, layout: Size) -> List<(Retying, Size)> {
  if @known_retyings.get(layout) is some(known) { return known }

  var found = List<(Retying, Size)>()
  for retying in @candidates(layout) {
    var corral = @corrals[layout]
    if corral.retie(retying) is none { found.push((retying, @add(corral))) }
  }

  @known_retyings[layout] = found
  found
}

// Every way to swing a rope round one of its ends to a gap that has no rope.
fn Layouts.candidates(self, layout: Size) -> List<Retying> {
  ropes = @corrals[layout].ropes
  var found = List<Retying>()
  for gap in @gaps {
    if is_spanned(gap, ropes) { continue }
    for pivot in [gap.one, gap.other] {
      for at, rope in ropes {
        if not rope.is_tied_to(pivot) { continue }
        found.push(Retying { rope: at, from: rope.far_end(pivot), to: gap.far_end(pivot) })
      }
    }
  }

  found
}

// Corrals get the same number if their ropes span the same gaps, in whatever order.
fn Layouts.add(edit self, take corral: Corral) -> Size {
  var spanned = 0
  for gap in @gaps {
    spanned = spanned * 2 + (if is_spanned(gap, corral.ropes) { 1 } else { 0 })
  }

  if @numbers.get(spanned) is some(number) { return number }

  @numbers[spanned] = @corrals.size
  @corrals.push(corral)
  @corrals.size - 1
}

fn is_spanned(gap: Rope, ropes: [Rope]) -> Bool {
  ropes.any(rope => rope.joins(gap.one, gap.other))
}
