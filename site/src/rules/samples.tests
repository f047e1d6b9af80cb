// Small corrals that the tests of the rules share.
import ./corral { Corral }
import ./llama { Column, Llama, Load, Row, Spot }
import ./ropes { Rope }

pub fn between(a: Size, b: Size) -> Rope { Rope { one: :llama(a), other: :llama(b) } }
pub fn to_cart(llama: Size) -> Rope { Rope { one: :llama(llama), other: :cart } }

pub fn llama_at(column: Column, row: Row, limit: Load, has: Load = 0, wants: Load = 0) -> Llama {
  Llama { name: "Llama", spot: Spot { column, row }, limit, starts_with: has, wants }
}

// Only llama 0 is at the gate. Llama 2 has a limit of 1, and the others 2.
//
//     1 - 3
//    /   /
//   0   cart
//    \
//     2
pub fn fork(has: [Load] = [0, 0, 0, 0], wants: [Load] = [0, 0, 0, 1]) -> Corral {
  herd: List<Llama> = [
    llama_at(0, 1, 2, has: has[0], wants: wants[0]),
    llama_at(1, 0, 2, has: has[1], wants: wants[1]),
    llama_at(1, 2, 1, has: has[2], wants: wants[2]),
    llama_at(3, 0, 2, has: has[3], wants: wants[3]),
  ]

  tied: List<Rope> = [between(0, 1), between(0, 2), between(1, 3), to_cart(3)]
  Corral(Spot { column: 2, row: 1 }, herd, tied) else panic("the fork is properly tied")
}
