// The corrals of the trail, in the order that they're played.
import ./puzzle { Puzzle, llama, roped }

pub const trail: List<Puzzle> = [
  Puzzle {
    title: "The last straw",
    advice: "I can only reach Dolly, but Paco wants a sack too. Press Dolly until she has one too many.",
    par: 3,
    corral: roped(
      [
        llama("Dolly", (0, 1), limit: 2, has: 0, wants: 2),
        llama("Paco", (2, 1), limit: 2, has: 0, wants: 1),
      ],
      cart: (4, 1),
      ropes: "Dolly-Paco Paco-cart",
    ),
  },
  Puzzle {
    title: "One for each rope",
    advice: "A llama over its limit shrugs one sack along every rope it has.",
    par: 4,
    corral: roped(
      [
        llama("Inca", (0, 1), limit: 2, has: 1, wants: 1),
        llama("Mango", (1, 0), limit: 2, has: 0, wants: 2),
        llama("Pisco", (1, 2), limit: 2, has: 0, wants: 2),
      ],
      cart: (2, 1),
      ropes: "Inca-Mango Inca-Pisco Pisco-cart",
    ),
  },
  Puzzle {
    title: "Pass it on",
    advice: "One shrug can set off the next. A rope to the cart sends a sack back for good.",
    par: 3,
    corral: roped(
      [
        llama("Kuzco", (0, 1), limit: 2, has: 0, wants: 2),
        llama("Luna", (1, 0), limit: 2, has: 2, wants: 2),
        llama("Tito", (3, 0), limit: 2, has: 2, wants: 2),
        llama("Nube", (4, 1), limit: 2, has: 2, wants: 2),
        llama("Chaska", (3, 2), limit: 2, has: 2, wants: 1),
      ],
      cart: (1, 2),
      ropes: "Kuzco-Luna Luna-Tito Tito-Nube Nube-Chaska Chaska-cart Kuzco-cart",
    ),
  },
  Puzzle {
    title: "Two at the gate",
    advice: "I can reach two of them now. Which one should lose its temper?",
    par: 5,
    corral: roped(
      [
        llama("Quinoa", (0, 0), limit: 2, has: 0, wants: 1),
        llama("Rocco", (0, 2), limit: 2, has: 0, wants: 2),
        llama("Suri", (1, 1), limit: 2, has: 1, wants: 2),
        llama("Bruno", (2, 0), limit: 2, has: 0, wants: 1),
      ],
      cart: (3, 1),
      ropes: "Quinoa-Bruno Rocco-Suri Suri-Bruno Bruno-cart",
    ),
  },
  Puzzle {
    title: "A new knot",
    advice: "Pisco's rope only goes to the cart. Drag its knot from the cart to Dolly, when the time is right.",
    par: 3,
    corral: roped(
      [
        llama("Dolly", (0, 1), limit: 2, has: 2, wants: 1),
        llama("Pisco", (1, 0), limit: 1, has: 0, wants: 1),
        llama("Yapa", (1, 2), limit: 2, has: 0, wants: 2),
      ],
      cart: (2, 1),
      ropes: "Dolly-Yapa Pisco-cart Yapa-cart",
    ),
  },
  Puzzle {
    title: "Nobody left behind",
    advice: "Retie as you like, so long as everyone keeps a rope path to the cart.",
    par: 4,
    corral: roped(
      [
        llama("Paco", (0, 1), limit: 2, has: 0, wants: 2),
        llama("Luna", (1, 0), limit: 2, has: 2, wants: 1),
        llama("Inti", (2, 1), limit: 2, has: 0, wants: 1),
        llama("Mote", (3, 0), limit: 2, has: 0, wants: 1),
      ],
      cart: (4, 1),
      ropes: "Paco-Luna Paco-Inti Inti-Mote Inti-cart",
    ),
  },
  Puzzle {
    title: "Give and take",
    advice: "These ropes are fine as they are. It's all in who gets the sacks.",
    par: 7,
    corral: roped(
      [
        llama("Chicha", (0, 0), limit: 1, has: 0, wants: 1),
        llama("Tito", (0, 2), limit: 2, has: 0, wants: 2),
        llama("Bruno", (1, 1), limit: 3, has: 2, wants: 3),
        llama("Killa", (2, 0), limit: 2, has: 0, wants: 2),
        llama("Oca", (2, 2), limit: 3, has: 0, wants: 1),
      ],
      cart: (3, 1),
      ropes: "Chicha-Killa Tito-Bruno Bruno-Killa Bruno-Oca Killa-cart Oca-cart",
    ),
  },
  Puzzle {
    title: "Musical ropes",
    advice: "Suri shrugs onto whoever she's roped to, and that can change between shrugs.",
    par: 5,
    corral: roped(
      [
        llama("Suri", (0, 1), limit: 2, has: 2, wants: 1),
        llama("Mango", (1, 0), limit: 1, has: 0, wants: 1),
        llama("Rocco", (1, 2), limit: 2, has: 0, wants: 1),
        llama("Nube", (2, 1), limit: 2, has: 0, wants: 2),
      ],
      cart: (3, 2),
      ropes: "Suri-Mango Suri-Rocco Rocco-Nube Nube-cart",
    ),
  },
  Puzzle {
    title: "Round the cart",
    advice: "The cart is beside everyone. Who should be holding its rope?",
    par: 4,
    corral: roped(
      [
        llama("Inca", (0, 1), limit: 2, has: 2, wants: 1),
        llama("Yapa", (1, 0), limit: 2, has: 1, wants: 2),
        llama("Mote", (1, 2), limit: 2, has: 1, wants: 2),
        llama("Killa", (3, 0), limit: 2, has: 2, wants: 1),
        llama("Oca", (3, 2), limit: 1, has: 0, wants: 1),
        llama("Lucho", (4, 1), limit: 2, has: 0, wants: 1),
      ],
      cart: (2, 1),
      ropes: "Inca-Yapa Inca-Mote Yapa-Killa Mote-Oca Killa-Lucho Oca-cart",
    ),
  },
  Puzzle {
    title: "The switchback",
    advice: "It's a long way up to Inti, unless you cut a corner.",
    par: 6,
    corral: roped(
      [
        llama("Kuzco", (0, 0), limit: 2, has: 1, wants: 2),
        llama("Chaska", (1, 1), limit: 3, has: 1, wants: 2),
        llama("Pisco", (2, 0), limit: 3, has: 0, wants: 1),
        llama("Quinoa", (3, 1), limit: 2, has: 1, wants: 2),
        llama("Inti", (4, 0), limit: 2, has: 0, wants: 1),
      ],
      cart: (5, 1),
      ropes: "Kuzco-Chaska Chaska-Pisco Pisco-Quinoa Pisco-Inti Quinoa-Inti Inti-cart",
    ),
  },
  Puzzle {
    title: "The long way home",
    advice: "The cart swallows everything that Luna shrugs. Find her another way home first.",
    par: 6,
    corral: roped(
      [
        llama("Luna", (0, 0), limit: 2, has: 1, wants: 2),
        llama("Lucho", (0, 2), limit: 2, has: 2, wants: 1),
        llama("Chicha", (2, 0), limit: 1, has: 0, wants: 1),
        llama("Paco", (2, 2), limit: 2, has: 1, wants: 2),
        llama("Dolly", (3, 1), limit: 2, has: 0, wants: 1),
      ],
      cart: (1, 1),
      ropes: "Luna-cart Lucho-Paco Lucho-cart Chicha-Dolly Chicha-cart",
    ),
  },
  Puzzle {
    title: "Middle management",
    advice: "Bruno stands next to everyone, but is he roped to the right ones?",
    par: 6,
    corral: roped(
      [
        llama("Tito", (0, 1), limit: 2, has: 0, wants: 2),
        llama("Oca", (1, 0), limit: 2, has: 2, wants: 1),
        llama("Suri", (1, 2), limit: 2, has: 0, wants: 1),
        llama("Bruno", (2, 1), limit: 3, has: 1, wants: 2),
        llama("Mango", (3, 0), limit: 2, has: 1, wants: 2),
        llama("Killa", (3, 2), limit: 3, has: 3, wants: 2),
      ],
      cart: (4, 1),
      ropes: "Tito-Oca Tito-Suri Tito-Bruno Oca-Bruno Oca-Mango Suri-Killa Bruno-cart Killa-cart",
    ),
  },
  Puzzle {
    title: "The narrow pass",
    advice: "Every sack for the far side has to squeeze past Inca and Mote.",
    par: 7,
    corral: roped(
      [
        llama("Rocco", (0, 0), limit: 3, has: 1, wants: 3),
        llama("Nube", (0, 2), limit: 3, has: 0, wants: 3),
        llama("Inca", (1, 1), limit: 3, has: 3, wants: 2),
        llama("Mote", (3, 1), limit: 3, has: 3, wants: 2),
        llama("Yapa", (4, 0), limit: 3, has: 0, wants: 1),
        llama("Chaska", (4, 2), limit: 2, has: 2, wants: 1),
      ],
      cart: (5, 1),
      ropes: "Rocco-Inca Nube-Inca Inca-Mote Mote-Yapa Mote-cart Yapa-cart Chaska-cart",
    ),
  },
  Puzzle {
    title: "Old grudges",
    advice: "Three of them are one sack from a tantrum. Use that.",
    par: 5,
    corral: roped(
      [
        llama("Quinoa", (0, 1), limit: 3, has: 2, wants: 3),
        llama("Kuzco", (1, 0), limit: 3, has: 3, wants: 2),
        llama("Chicha", (2, 1), limit: 2, has: 1, wants: 2),
        llama("Lucho", (3, 0), limit: 3, has: 3, wants: 1),
        llama("Inti", (3, 2), limit: 3, has: 3, wants: 2),
        llama("Pisco", (4, 1), limit: 3, has: 1, wants: 2),
        llama("Luna", (5, 0), limit: 2, has: 1, wants: 2),
      ],
      cart: (1, 2),
      ropes: "Quinoa-Chicha Quinoa-cart Kuzco-Lucho Chicha-Lucho"
        + " Chicha-Inti Lucho-Pisco Lucho-Luna Inti-cart",
    ),
  },
  Puzzle {
    title: "There and back",
    advice: "A rope that you've moved can always be moved back.",
    par: 8,
    corral: roped(
      [
        llama("Mango", (0, 0), limit: 2, has: 2, wants: 1),
        llama("Bruno", (0, 2), limit: 3, has: 0, wants: 3),
        llama("Dolly", (1, 1), limit: 2, has: 2, wants: 1),
        llama("Oca", (2, 0), limit: 2, has: 0, wants: 2),
        llama("Paco", (2, 2), limit: 3, has: 1, wants: 3),
        llama("Suri", (3, 1), limit: 2, has: 2, wants: 1),
      ],
      cart: (4, 0),
      ropes: "Mango-Oca Bruno-Dolly Dolly-Paco Oca-cart Paco-Suri Suri-cart",
    ),
  },
  Puzzle {
    title: "The great caravan",
    advice: "The whole herd, and the pass closes at dusk. One good knot will do it.",
    par: 5,
    corral: roped(
      [
        llama("Dolly", (0, 0), limit: 3, has: 0, wants: 3),
        llama("Paco", (0, 2), limit: 2, has: 1, wants: 2),
        llama("Inca", (1, 1), limit: 2, has: 2, wants: 1),
        llama("Luna", (2, 0), limit: 2, has: 0, wants: 1),
        llama("Tito", (2, 2), limit: 1, has: 1, wants: 1),
        llama("Kuzco", (3, 1), limit: 2, has: 2, wants: 2),
        llama("Bruno", (4, 0), limit: 3, has: 3, wants: 3),
        llama("Suri", (4, 2), limit: 2, has: 2, wants: 1),
        llama("Mango", (6, 0), limit: 2, has: 2, wants: 2),
        llama("Yapa", (6, 2), limit: 2, has: 0, wants: 1),
      ],
      cart: (5, 1),
      ropes: "Dolly-Inca Dolly-Luna Paco-Tito Inca-Tito Inca-Kuzco Luna-Kuzco"
        + " Kuzco-Suri Bruno-Mango Bruno-cart Suri-cart Mango-cart Yapa-cart",
    ),
  },
]
