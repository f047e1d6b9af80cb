// A corral to load, and a short way to write one down.
import ./corral { Corral }
import ./llama { Column, Llama, Load, Row, Spot }
import ./ropes { Post, Rope }
import ./title { ShownTitle }

// Par is the fewest moves that can load the herd.
pub data Puzzle { title: ShownTitle, advice: Text, par: Int, corral: Corral }

pub fn llama(
  name: Str,
  at: (Column, Row),
  limit: Load = 2,
  has: Load = 0,
  wants: Load = 0,
) -> Llama {
  Llama { name, spot: Spot { column: at.0, row: at.1 }, limit, starts_with: has, wants }
}

// The ropes are written by name, as in "Dolly-Paco Paco-cart".
pub fn roped(herd: List<Llama>, cart: (Column, Row) = (0, 0), ropes: Str = "") -> Corral {
  var tied = List<Rope>()
  for pair in ropes.words() {
    (one, some(other)) = pair.cut('-') else panic("a rope has two ends")
    tied.push(Rope { one: post_named(one, herd), other: post_named(other, herd) })
  }

  Corral(Spot { column: cart.0, row: cart.1 }, herd, tied) else panic("the ropes break a rule")
}

fn post_named(name: Str, herd: [Llama]) -> Post {
  if name == "cart" { return :cart }
  :llama(herd.find_where(member => member.name == name) else panic("no llama has that name"))
}
