# One Sack Too Many

A puzzle about loading a roped herd of llamas. Each wants an exact number of sacks, and you can only reach those at the gate. A llama that's given more than its limit shrugs one sack along each of its ropes, which may set off others.

Press a llama at the gate to add a sack. To retie a rope, drag one of its knots, or press the knot and then its new owner. Tab and Enter work too. There's a trail of 16 corrals, and 99,999 wild herds that are made up from the number in their address. Par is the fewest moves possible, and earns three stars. Your best results on the trail are kept in the browser, but a game that's half played isn't.

It's a web page of HTML and SVG, written in Stet. Stet's pages are experimental, and this one has only been tried in Chromium.

    stet run --watch    # serves it, and needs Node 22.15 or later
    stet prove          # proves the claims
    stet test           # runs the tests, some of which need Chromium
    stet release        # writes the site to site/dist

## The rules

These are **proved**, for every corral and every run of moves.

- The sacks on llamas plus those returned to the cart always equal the sacks handed out, even between the shrugs of a cascade. No count is ever negative.
- A llama sheds only when it's over its limit. A shrug sends exactly one sack along each of its ropes, and between moves no llama is over its limit.
- Every llama always has a rope path to the cart, and a retying that would leave one without is refused.
- A retying moves one end of one rope, and no sacks. It's accepted whenever it keeps those paths and the limits on ropes below. A move that's refused changes nothing, and isn't counted.
- A sack can be handed to the llamas in the column beside the gate, and to no others.
- Every cascade comes to an end.
- The herd is ready exactly when every llama has the load that it wants.
- Recording a result never makes a best score worse.

The brief left some things open, and this is how they were settled.

- A rope only joins neighbors, and two neighbors share one rope at most.
- A llama can have at most one more rope than its limit. With more, it would have too few sacks to shrug.
- A sack that's shrugged along a rope to the cart is returned, and stays there.
- Sacks that a llama starts with count as handed out, and one that's in the air counts where it came from.
- Undo and hints are free, and every corral is open from the start.

## What's only tested

- **Par and hints.** The solver is compared with trying every move in one small corral, up to five moves deep. It then checks the par of all 16 corrals and of 60 wild herds, and a page test wins each of the 16 in par by following the hints. That the search for a wild herd ends has only been seen on the herds that were tried.
- **Where a whole cascade leaves the sacks,** against a plain model that settles the llamas in another order.
- **Which spots are neighbors,** and that the llamas in reach are those drawn nearest the gate.
- **All that the page shows and does:** the sacks, ropes and figures that are drawn, the playback of a cascade, dragging and touch, Undo, stars and saving. The tests run the code for sound, but nobody has listened to it.

## The files

| In site/src | What it has |
|-|-|
| rules/ | The rules and their claims, with no vars or views. Read ropes, corral, sacks and game in that order. lemmas/sacks.stet shows why a cascade ends |
| rules/solver, hints, trail, wild | The search for the fewest moves, and the puzzles |
| session, playback, grip | The state: the game, the cascade that's being shown, and the pointer |
| stage, curve, beats, remarks | Plain functions for the layout, the animation and the herder's words |
| app, board, posts, rigging, panel | The main views |
| pictures/ | Drawings, which know nothing of the state |

The page uses Stet's look, icons, dialog, tooltips, shortcuts and extra/undo. It leaves out toasts, since the herder explains a refusal, and his words should stay for as long as the llamas that they name are ringed. It leaves out extra/sortable, since a knot is dragged to a place and not into an order, and extra/zoomable, since the whole corral is always fitted to the window.
