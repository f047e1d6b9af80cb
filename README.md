# One Sack Too Many

A puzzle about loading a roped herd of llamas. Each wants an exact number of sacks, and you can only reach those at the gate. A llama that's given more than its limit shrugs one sack along each of its ropes, which may set off others.

Press a llama at the gate to add a sack. To retie a rope, drag one of its knots, or press the knot and then its new owner. Tab and Enter work too, and a key that's held on a llama or a knot counts as one press. There's a trail of 16 corrals, and 99,999 wild herds that are made up from the number in their address. Par is the fewest moves possible, and earns three stars. Your best results on the trail are kept in the browser, and so are your half-played games. In the workshop you can make a corral of your own, and send it to a friend as a link.

It's a web page of HTML and SVG, written in Stet. Stet's pages are experimental, and this one has only been tried in Chromium.

    stet run --watch    # serves it, and needs Node 22.15 or later
    stet prove          # proves the claims
    stet test           # runs the tests, some of which need Chromium
    stet release        # writes the site to site/dist

After a change to the rules, the solver, the wild herds or Stet itself, run slow/every_wild_herd.sh too. It takes about seven minutes, or eleven with `--js`, which checks the herds as the page's JavaScript makes them.

## The rules

These are **proved**, for every corral and every run of moves. How the page uses them is only tested, as [Where the proofs stop](#where-the-proofs-stop) explains.

- A game begins at no moves, with the corral's own ropes, each llama's starting load and an empty cart.
- The sacks on llamas plus those returned to the cart always equal the sacks handed out, even between the shrugs of a cascade. No count of sacks is ever negative.
- A sack can be handed to the llamas in the column beside the gate, and to no others. It goes to the llama that was named.
- In each wave of a cascade, the llamas that shrug are just those over their limits. Each sends exactly one sack along each of its ropes, to whoever is at the other end, and no other sack moves. So no sack is ever taken from the cart, or from a llama within its limit.
- Every move comes to an end, with its cascade, and between moves no llama is over its limit.
- Every llama always has a rope path to the cart, and a retying that would leave one without is refused.
- A retying moves one knot to the llama or cart that was chosen, and moves no other knot or sack. It's accepted exactly when the knot goes somewhere new, and keeps those paths and the limits on ropes below.
- The reason for a refusal is a true one. If it's that llamas would be stranded, it names just those.
- A sack or a retying counts as one move, unless it's a correction, as below. A move that's refused changes nothing, and isn't counted.
- The herd is ready exactly when every llama has the load that it wants, except in a trial of a draft, which is never won.
- A game that comes back, by reopening it or by Undo, is one that legal moves reach from its corral's start, in exactly its count of moves. No move is legal after a win.
- An unfinished game is reopened by playing its moves again, which gives that very game. If one of the moves isn't legal, or they win, the corral starts afresh.
- A score is the count of moves in a win. Once the saved scores have been read, any below its corral's par is dropped, the rest all stand, and none is made up.
- Recording a game that's won leaves its corral with the better of that game's moves and its earlier score, and changes no other corral's. A game that isn't won records nothing.
- Par earns three stars, up to three moves more earns two, and any other win earns one. That par is the fewest moves possible is only tested.
- The next corral to do is the first on the trail with no score. Any win counts, however few stars it earned.

The brief left some things open, and this is how they were settled.

- A rope only joins neighbors, which are the six spots round one in a honeycomb. Two neighbors share one rope at most.
- A llama can have at most one more rope than its limit. With more, it would have too few sacks to shrug.
- A sack that's shrugged along a rope to the cart is returned, and stays there.
- Sacks that a llama starts with count as handed out, and one that's in the air counts where it came from.
- Undo and hints are free, and every corral is open from the start. Undo goes back 1,000 steps, and if par is further back than that, a hint says to start over.
- Start over is one step, which Undo takes back with the game, its count of moves and the steps before it. That lasts until the player reloads or leaves the corral. At no moves, Start over does nothing.
- A wild herd's address always gives the same puzzle, in later versions too. Scores and games are saved by a corral's title, so titles don't change either. Saved games name llamas and ropes by their positions, so those keep their order.
- A saved score that isn't a whole number, or is below its corral's par, counts as no score, and the next win there replaces it. Every other score stands. A believable score is trusted, even if it was edited by hand.
- Wins in wild herds aren't saved.
- Each corral of the trail keeps its unfinished game, and so does one wild herd, the last that a move was made in. Undo, Start over and putting a rope back aren't moves, so they never take that place from another herd.
- A game reopens as it was left, with any cascade finished, and Undo goes back through its last 1,000 moves. A game that's won isn't kept. One that can't be read, or that legal moves couldn't have reached, is dropped, and no other is.
- With two tabs open, each plays its own game, and the latest change to a corral is the one that's kept. Opening a corral changes nothing.
- If the browser won't save, the game can still be played, and it reopens as it was last saved. A move, a correction, an Undo or a Start over that should be saved and can't be raises the notice that stars and drafts get. Opening a corral, a refused move and a trial never do.
- That notice stays until it's dismissed, or saving works again. Once it's dismissed, whatever raised it, an unsaved game doesn't bring it back until a reload. Unsaved stars and drafts still can.
- A screen reader is told of each move, Undo and Start over, with the count of moves. While a knot is held, each llama's description and the cart's says whether it can take that knot. A click that comes with no pointer or key works on a knot as Enter does. **No real screen reader has been tried.**
- A llama's tag marks the load that it wants, and too few, right and too many differ by more than color. Labels keep clear of knots. In a window of 375 by 600, labels are at least 11 pixels and each knot's target at least 24, with no scrolling.

## Corrections

When a game's last move was a retying, retying that same rope again is a correction. This goes for the trail, wild herds, made corrals and trials.

- The two count as one move, and one Undo takes back both. A rope can be corrected any number of times.
- If the rope again joins the two that it joined before that last move, they count as no move, and the game is just as Undo would have left it. The move before is then the last, and can be corrected in its turn.
- **A retying that leaves the rope with neither of the ends that it had before that last move is an ordinary move.** The ticket made no such exception, but no one retying moves both ends, and a free one would beat par: wild herd 1, whose par is 5, could be won in 4. Either knot can be moved in a correction, so long as the rope ends up at one of those two.
- A sack in between, or a retying of another rope, makes it an ordinary move too. A retying is refused just as it would be otherwise, and the rope can still be corrected after that.
- The last move is that of the game as it stands, also after a reload or an Undo. Opening a saved game corrects nothing, so one from before there were corrections keeps its count.
- The herder says that he won't charge for it, and a screen reader is told so, with the count of moves.
- Hints never suggest a correction, and never say that par can't be reached, since a correction may reach it. When no ordinary move leads to par, a hint reads "For par, Undo 1 move, and ask me again.", with as many moves as it takes.
- A correction that puts the rope back is kept just as an Undo is. It never takes the place of another wild herd's game or another made corral's, however many moves it leaves. Any other correction takes that place, as a move does.

These are **proved** of corrections.

- A correction is accepted or refused by the same rules as any retying. A refusal has a true reason, and changes nothing.
- Retying the rope that the last move retied is free if the rope ends up with one of the two ends that it had before that move. If it ends up with both, that move is taken back. Any other retying costs one move, and earlier moves never change.
- A correction puts the knot where the player did, and moves no sack and no other rope.
- A corrected game is still one that ordinary moves reach in exactly its count, so corrections make no win shorter than it could be without them.

## The workshop

The map leads to a workshop, where a player makes a corral and gets a link to send to a friend. Choose Llamas, Ropes or Cart, and press the field. A rope is added or removed by pressing its two ends. Enter on a llama goes to its settings, and Escape comes back.

- A draft starts from an empty field, with one spot at the gate or two, or from a copy of the open puzzle as it begins. The field is the honeycomb of corral 16, which has 11 spots, or 10 with one at the gate.
- The maker places and removes llamas, moves the cart to an empty spot, and adds and removes ropes between neighbors. Removing a llama removes its ropes. Llamas are given names, all different.
- Each llama has a limit from 1 to 4, a starting load and a wanted load. Lowering the limit lowers either load to fit.
- The title is any text of 1 to 30 characters, counted as Unicode code points. A copy takes its puzzle's title, and a title that's left empty is "My corral".
- A title that's nothing but white space, which includes zero-width spaces, counts as empty. A draft or a link that already has one is shown as "My corral" too, and keeps its code and its saved game. Every other title stays exactly as it was typed, even with a space first.
- Undo takes back each change, including a fresh start or a copy, for 1,000 steps or until a reload. A title that's typed in one go is one change. One draft is kept in the browser. All its tabs show that draft. A change in one ends Undo in the others, and their trials too unless it's only to the title.
- The herder says all that's wrong with a draft, and names and rings the llamas concerned: nobody at the gate, no rope path to the cart, a rope that no longer reaches, or too many ropes for a limit. Such a draft can't be tried or shared.
- A trial follows the usual rules, with no par, no hints and no win, and isn't saved, so a reload starts it again. "Want these loads" sets each wanted load to what the llama has, and changes nothing else. Leaving any other way changes nothing.
- A sound draft gets one of four verdicts: its par, from 1 to 12; that it's already loaded; that there's no way in 12 moves or fewer; or that it's too tangled. The verdict shown is always for the draft shown, and the page keeps responding while the herder thinks.
- How much he searches is fixed, so the verdict is the same on every machine. **With seven llamas or more, he gives up once he has tried more than 500,000 moves.** With six or fewer he never does, and that covers every wild herd. No corral of the trail takes a fifth of the limit. Neither the limit nor the way he counts can be made stricter, or links that have been sent would stop opening.
- Only a draft with a par gets a link. It holds the whole puzzle, and opens exactly that corral, in later versions too. It doesn't hold the par, which is worked out again on opening.
- A link that's cut short or can't be read, or whose corral wouldn't get a link, says that it's damaged and offers the trail. Opening a link leaves the draft alone.
- A made corral plays as a wild herd does, and is marked as made by a player. Its wins aren't saved, and lead to the workshop. One made corral keeps its unfinished game, the last that a move was made in, besides the wild herd's.
- Nothing that's made, tried or opened changes the games or stars of the trail, or the wild herd's game.
- The workshop works by mouse, touch and keyboard, and tells a screen reader of each change and verdict. At 375 by 600 it needs no sideways scrolling, and its targets are at least 24 pixels. It scrolls down a little there, with its tools pinned in sight, and a title that takes over two lines of the masthead is shown cut short.
- In any window of at least 560 by 300, Corrals, How to play and Mute are whole and uncovered when the page is scrolled to the top, and every other control of the workshop is within reach by scrolling. In one that's no more than 480 high, the herder's panel stands beside the field, and scrolls with it.

These are **proved** of the workshop.

- In every draft, even one that's read from a link, the llamas and the cart each have a spot of their own on the field. The llamas have different names and limits of at least 1, and no two ropes join the same pair.
- Placing a llama, moving the cart, adding or removing a rope, setting a limit or a load, and "Want these loads" each change just what they name. A rope is added exactly when its ends are neighbors that have none. Removing a llama leaves the other llamas as they were. That their ropes stay too is only tested.
- Each fault that's found in a draft names just the llamas concerned, and a draft can be tried exactly when it has no fault.
- A draft with no fault is called already loaded exactly when each llama starts with what it wants. Six llamas or fewer are never too tangled. That "no way" is true is only tested.
- The code that a draft is written as, in a link or in the browser, reads back as exactly that draft. That a later version still reads it is only tested.
- A made corral has the herd and ropes that were read from its link, and its title too, or "My corral" if that's only white space. All the proved rules of the game hold in it, even if the link was forged.
- A made corral can be won in exactly its par, which is from 1 to 12. This is **checked on every call**: a par is only given after the solver's moves have been played, and have won. That no win is shorter is only tested.
- Saving a made corral's game never writes over the stars, the draft, a game of the trail or the wild herd's. A trial's game is never saved. That winning a made corral earns no stars on the trail is only tested.

## Where the proofs stop

The proofs cover the rules, and not the page that calls them. So it's only tested that the page:

- acts on the llama or knot that was pressed, and shows what the rules answer;
- saves games and scores, reads them back, gives each to the right corral, and says when it can't save;
- plays a trial as a trial, and opens the corral that a link or an address names;
- goes back to the right step on Undo, after a correction too.

Nothing proves that a call can't panic. Indexes, overflow, that the page makes no move after a win, that a title has 1 to 30 characters, that none is shown blank, and that a llama neither starts with nor wants more than its limit, are **checked at run time** wherever the compiler couldn't prove them.

## What's only tested

Several of these use rules/model.tests, a plain model of the game that calls none of its rules.

- **Par,** and so "Nobody could do it in fewer moves". The model tries every move in all 16 corrals and in 560 wild herds, and slow/every_wild_herd.sh does that for all 99,999. The solver is also compared with it in generated corrals of up to six llamas, with one or two at the gate, up to six moves deep.
- **That a made corral's par is the fewest moves, and that "no way" is true.** Verdicts are compared with the model up to 12 moves deep in generated corrals of up to five llamas and in corral 9, and up to three moves deep with up to nine llamas. Every corral of the trail, and generated wild herds, get their own par.
- **That a verdict takes under ten seconds** was only measured. The hardest six llamas that a search could find took 2.4 s in the built page, and ten llamas took up to 2.6 s in Node. A verdict, and a made corral's hint, is worked out in a worker. If no worker can be loaded, it holds up the page instead.
- **That a damaged link opens nothing.** A code has a checksum. The tests cut generated codes at every letter and change each letter, forge codes that break the rules, and pin one code for later versions.
- **That the workshop leaves the stars alone,** and that the page shows a verdict only with its own draft.
- **That one Undo takes back a retying and its corrections.** Random retyings, sacks, Undos and reloads in generated corrals are compared with the model, and each refusal's reason with that of a plain retying.
- **Hints.** After random moves in wild herds, the model checks that a hint keeps par in reach, or takes back just enough. Its words are read in games that a correction would bring back to par. A page test wins each of the 16 corrals in par by following the hints.
- **That each wild address gives a puzzle, and always the same one.** The tests pin one herd in full, on the page too, and 500 by a checksum. The slow script pins them all, as native code or as JavaScript.
- **That the order of the shrugs doesn't matter.** Long games in generated corrals of up to nine llamas are compared with the model, which settles one llama at a time.
- **That the llamas in reach are those drawn nearest the gate,** on the trail and in 100 wild herds.
- **That one corral never costs another its game or its stars.** Each game has its own key in the browser, and the tests damage one, and play at random in three corrals and at once in four tabs. Two wild herds, and two made corrals, are played at random side by side, to see that only a move takes the other's place. The scores share a key, and the tests put 16 kinds of value, and generated text, in one score's place.
- **That the board can be read.** The sizes at 375 by 600 are measured in all 16 corrals. Their starting labels are compared with every place that a knot could be, in three windows, with the fonts of the machine that runs the tests. That labels can be read over ropes was only judged from pictures.
- **That a game that can't be saved raises the notice.** It's proved that saving a game answers truly whether the browser took it. That the notice follows is tested by random steps while the storage fills and empties. Stet only shows it for a slot, so unsaved_notice.stet has one, "unsaved game", that's given whatever was refused.
- **That the workshop's controls can be reached.** They're measured in 20 windows from 560 by 300 up, at the browser's usual text size.
- **All that the page shows and does:** the sacks, ropes, stars and figures that are drawn, the herder's words, the playback of a cascade, dragging and touch, Undo, saving and what a screen reader is given. The tests run the code for sound, but nobody has listened to it.

## Known limits

- Start afresh and then a reload loses the earlier draft, and nothing asks first.
- Typing at the start of a title of 30 characters drops its end.
- With text at 24 pixels in a window of 375 by 600, the workshop and a trial scroll sideways, and "Starts with" runs into "Wants".
- At 360 pixels wide, the map's stars lie over the sketch of corral 16.

## The files

| In site/src | What it has |
|-|-|
| rules/ | The rules and their claims, with no vars or views. Read ropes, corral, sacks, game and playthrough in that order. lemmas/sacks.stet shows why a cascade ends, and playthrough has the corrections |
| rules/solver, hints, trail, wild | The search for the fewest moves, and the puzzles |
| rules/draft, faults, verdict, link | A draft and its changes, what's wrong with it, its par, and its code |
| rules/model.tests, samples.tests, census.tests | What the tests share: the plain model, sample corrals, and the checks of a wild herd |
| session, playback, grip | The state: the game, the cascade that's being shown, and the pointer |
| drafting, judging, aside | The workshop's state: the draft, its verdict, and the searches that run in a worker |
| saved_games, unsaved_notice | Unfinished games in the browser's storage, and the notice when one can't be saved |
| stage, curve, beats, remarks, draft_words | Plain functions for the layout, the animation and the herder's words |
| app, board, posts, rigging, panel | The main views |
| workshop, draft_bar, bench, opinion, link_notices | The workshop's views, and what a link shows in place of its corral |
| pictures/ | Drawings, which know nothing of the state |

The page uses Stet's look, icons, dialog, menus, tooltips, shortcuts and extra/undo. It leaves out toasts, since the herder explains a refusal, and his words should stay for as long as the llamas that they name are ringed. It leaves out extra/sortable, since a knot is dragged to a place and not into an order, and extra/zoomable, since the whole corral is always fitted to the window. The workshop's three tools are the look's segmented buttons and not tabs, since they all act on the one field.
