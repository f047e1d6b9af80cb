# One Sack Too Many

This is a puzzle about loading a roped herd of llamas. Each llama wants an exact number of sacks, but you can only reach those at the gate. A llama that's given more than its limit shrugs one sack along each of its ropes, which may set off others. Each move adds a sack or reties a rope, and you try to load the herd in par, which is the fewest moves possible.

There's a trail of 16 corrals, and there are 99,999 wild herds besides. In the workshop you can make a corral of your own, and send it to a friend as a link.

The game is a web page of HTML and SVG, written in Stet. It has no server, and keeps your stars and unfinished games in the browser.

## Running it

You need Stet, and Node 22.15 or later. From the top of the project, start the page:

    stet run --watch

Then win a corral that needs a retying:

1. Open http://127.0.0.1:8080/?corral=5. It's called "A new knot", and it shows "0 moves · par 3". Dolly is at the gate, and already has her limit of two sacks.
2. Press Dolly. She shrugs a sack along her one rope, to Yapa.
3. Pisco wants a sack too, but is only roped to the cart. Press the knot at the cart's end of Pisco's rope, and then press Dolly. You can also drag the knot to her.
4. Press Dolly again. She shrugs one sack to Yapa and one to Pisco. The page says "Ready for the trail!", and you have three stars.

These are the other commands that you'll need:

    stet prove      # proves the claims
    stet test       # runs the tests, some of which need Chromium
    stet release    # writes the site to site/dist

After a change to the rules, the solver, the wild herds or Stet itself, run slow/every_wild_herd.sh too. It takes about seven minutes, or eleven with `--js`, which checks the herds as the page's JavaScript makes them.

## What's proved

Stet proves the rules of play for every corral and every run of moves. No sack is ever lost or made up, a llama only shrugs when it's over its limit, and every cascade ends. No retying leaves a llama without a rope path to the cart. A game that comes back is one that legal moves reach, and a correction makes no win shorter than it could be without one. Playing again never spoils a score. In the workshop, a draft can be tried exactly when it has no fault, and a link reads back as the draft that it was made from.

In [The rules](#the-rules), each rule that's proved is marked **Proved**.

Nothing proves that a call can't panic, and a few things are checked as the page runs. A made corral only gets a par once the solver's moves have been played and have won. Wherever the compiler couldn't prove them, the page also checks indexes and overflow, that no move follows a win, that a title has 1 to 30 characters and isn't shown blank, and that no llama starts with or wants more than its limit.

## What's only tested

Every rule that isn't marked is only tested. These are the ones that matter most.

**The page itself is only tested,** since the proofs cover the rules and not the page that calls them. Tests check that it acts on what was pressed, shows and says what the rules answer, opens the corral that an address names, and plays a trial as a trial. They measure the board in all 16 corrals, and the workshop in 20 windows, with the testing machine's fonts at their usual size.

**That par is the fewest moves is only tested,** and so are hints, a verdict of "no way", and that the order of the shrugs doesn't matter. They're compared with rules/model.tests, a plain model of the game that calls none of its rules. The model tries every move in all 16 corrals and in 560 wild herds, and the slow script does that for all 99,999, and checks that none has changed. In generated corrals, it checks verdicts up to 12 moves deep with five llamas, the solver up to six deep with six, and pars up to three deep with nine.

**Undo and saving are mostly only tested.** That covers which step Undo goes back to, which game is kept, that one corral never costs another its game or its stars, and the notice when a save fails. The tests take random steps, play in four tabs at once, damage what's saved and fill the storage.

**That a damaged link opens nothing is only tested,** by cutting codes, changing their letters and forging them. One code and one saved game are pinned, so that later versions have to read them.

Some things aren't tested at all. Stet's pages are experimental, and this one has only been tried in Chromium. No real screen reader has been tried, and nobody has listened to the sound. That labels can be read over ropes was judged from pictures. That a verdict takes under ten seconds was only measured: the hardest six llamas that a search could find took 2.4 s in the built page, and ten llamas took up to 2.6 s in Node.

## Known limits

- Start afresh and then a reload loses the earlier draft, and nothing asks first.
- Typing at the start of a title of 30 characters drops its end.
- With text at 24 pixels in a window of 375 by 600, the workshop and a trial scroll sideways, and "Starts with" runs into "Wants".
- At 360 pixels wide, the map's stars lie over the sketch of corral 16.

## The rules

### Sacks

A sack that's shrugged to the cart is returned, and stays there. The sacks that a llama starts with count as handed out, and one that's in the air counts where it came from. The llamas in reach are drawn nearest the gate.

- **Proved.** A game begins at no moves, with the corral's own ropes, each llama's starting load and an empty cart.
- **Proved.** A sack can be handed to the llamas in the column beside the gate, and to no others. It goes to the llama that was named.
- **Proved.** In each wave of a cascade, just the llamas over their limits shrug. Each sends one sack along each of its ropes, and no other sack moves.
- **Proved.** Every move comes to an end, and then no llama is over its limit.
- **Proved.** The sacks on llamas plus those in the cart always equal the sacks handed out, even between shrugs. No count is ever negative.
- **Proved.** The herd is ready exactly when every llama has the load that it wants, except in a trial, which is never won. No move is legal after a win.

### Ropes

A rope only joins neighbors, which are the six spots round one in a honeycomb, and two neighbors share one rope at most. A llama can have at most one more rope than its limit, since with more it would have too few sacks to shrug.

- **Proved.** Every llama always has a rope path to the cart.
- **Proved.** A retying moves one knot to the llama or cart that was chosen, and moves no other knot or sack. It's accepted exactly when the knot goes somewhere new, and keeps those paths and the limits above.
- **Proved.** The reason for a refusal is a true one. If it's that llamas would be stranded, it names just those.

### Moves and corrections

When a game's last move was a retying, retying that rope again by either knot is a correction. This goes for every kind of corral, and for trials. The last move is that of the game as it stands, even after a reload, an Undo, a refusal or another correction. The herder says that he won't charge for it.

- **Proved.** A sack or a retying counts as one move, unless it's a correction. A move that's refused changes nothing, and isn't counted.
- **Proved.** A correction is accepted or refused as any retying is, and moves just that knot.
- **Proved.** If the rope ends up with one of the two ends that it had before the last move, the two retyings count as one move. If it ends up with both, the rope is *put back*, and they count as none. Earlier moves never change.
- **Proved.** If the rope ends up with neither end, it's an ordinary move.

That last rule is there because no one retying moves both ends, so a free one would beat par. Wild herd 1, whose par is 5, could be won in 4.

### Undo and hints

Undo and hints are free. Undo goes back 1,000 steps, and takes back a retying together with its corrections. Putting a rope back leaves the game just as Undo would have.

Start over is one step, and does nothing at no moves. Until the player reloads or leaves the corral, Undo takes it back, with the game, its count and the steps before it.

A hint gives a move that keeps par in reach. It never suggests a correction, and never says that par can't be reached, since a correction may reach it. When no ordinary move leads to par, it reads "For par, Undo 1 move, and ask me again.", with as many moves as it takes. If par is further back than Undo goes, it says to start over.

### Stars

Every corral is open from the start, but only wins on the trail are saved. A saved score that isn't a whole number counts as no score, and the next win there replaces any that doesn't count. A believable score is trusted, even if it was edited by hand.

- **Proved.** Par earns three stars, up to three moves more earns two, and any other win earns one.
- **Proved.** A score is the count of moves in a win. Recording a win leaves its corral with the better of that and its earlier score, and changes no other. A game that isn't won records nothing.
- **Proved.** Once the saved scores have been read, any below its corral's par is dropped, the rest all stand, and none is made up.
- **Proved.** The next corral to do is the first on the trail with no score, however few stars the others earned.

### Which games are kept

Each corral of the trail keeps its unfinished game. The wild herds share one place, and the made corrals share another, and each place goes to the last that a move was made in. A correction counts as a move for this, unless it puts the rope back. Undo, Start over and putting a rope back are saved too, but never take the place from another corral. A game that's won isn't kept.

With two tabs open, each plays its own game, and the latest change to a corral is the one that's kept. Opening a corral changes nothing. Nothing that's made, tried or opened from a link changes the games or stars of the trail, or the wild herd's game.

A game reopens as it was left, with any cascade finished, and Undo goes back through its last 1,000 moves. Opening it corrects nothing, so one that holds two retyings of a rope in a row keeps its count. A game that can't be read is dropped, and no other is.

- **Proved.** A game is reopened by playing its moves again, which gives that very game. If one of them isn't legal, or they win, the corral starts afresh.
- **Proved.** Any game, even one that's been corrected, reopened or undone, is one that ordinary legal moves reach from its start, in exactly its count.
- **Proved.** Saving a made corral's game writes over nothing but the made corrals' place. A trial's game is never saved.
- **Proved.** Saving a game answers truly whether the browser took it.

If the browser won't save, the game can still be played, and it reopens as it was last saved. A step that should be saved and can't be raises the notice that stars and drafts get. Opening a corral, a refused move and a trial never do. The notice stays until it's dismissed, or saving works again. Once it's dismissed, whatever raised it, an unsaved game doesn't bring it back until a reload, though unsaved stars and drafts still can.

### The workshop

The map leads to the workshop, where the maker chooses Llamas, Ropes or Cart, and presses the field. A rope is added or removed by pressing its two ends. Removing a llama removes its ropes, and leaves the others. Each llama has a limit from 1 to 4, a starting load and a wanted load, and lowering the limit lowers either load to fit.

A draft starts from an empty field, or from a copy of the open puzzle as it begins, with its title. The field is the honeycomb of corral 16, which has 11 spots with two at the gate, or 10 with one.

A title is any text of 1 to 30 Unicode code points, and stays exactly as it was typed, even with a space first. One that's empty or nothing but white space, including zero-width spaces, is "My corral". A draft or a link that already holds a blank title is shown that way too, but keeps its code and its saved game.

Undo takes back each change, including a fresh start or a copy, for 1,000 steps or until a reload. A title that's typed in one go is one change. One draft is kept in the browser, and all its tabs show it. A change in one tab ends Undo in the others, and their trials too unless it's only to the title.

The herder says all that's wrong with a draft, and names and rings the llamas concerned. The faults are nobody at the gate, no rope path to the cart, a rope that no longer reaches, and too many ropes for a limit.

A trial follows the usual rules with no par and no hints, and a reload starts it again. "Want these loads" sets each wanted load to what the llama has. Leaving any other way changes nothing.

- **Proved.** In every draft, even one from a link, the llamas and the cart each have a spot of their own on the field. The llamas have different names and limits of at least 1, and no two ropes join the same pair.
- **Proved.** Placing a llama, moving the cart, adding or removing a rope, setting a limit or a load, and "Want these loads" each change just what they name. Removing a llama leaves the other llamas as they were.
- **Proved.** A rope is added exactly when its ends are neighbors that have none.
- **Proved.** Each fault that's found names just the llamas concerned, and a draft can be tried exactly when it has no fault.

### Verdicts and links

A draft with no fault gets one of four verdicts: its par, from 1 to 12; that it's already loaded; that there's no way in 12 moves or fewer; or that it's too tangled. The verdict shown is always for the draft shown. Verdicts, and a made corral's hints, are worked out in a worker so that the page keeps responding. If no worker can be loaded, they hold up the page instead.

With seven llamas or more, the herder gives up once he has tried more than 500,000 moves, so the verdict is the same on every machine. No corral of the trail takes a fifth of that, and no wild herd has more than six llamas.

Only a draft with a par gets a link. The link holds the whole puzzle but not the par, which is worked out again on opening. One that's cut short or can't be read, or whose corral wouldn't get a link, says that it's damaged and offers the trail. Opening a link leaves the draft alone. A made corral plays as a wild herd does, and is marked as made by a player. Winning it leads to the workshop.

- **Proved.** A draft with no fault is called already loaded exactly when each llama starts with what it wants. Six llamas or fewer are never too tangled.
- **Proved.** A draft's code, in a link or in the browser, reads back as exactly that draft.
- **Proved.** A made corral has the herd, ropes and title that were read from its link, with "My corral" for a blank title. All the proved rules of play hold in it, even if the link was forged.

### Keyboards, screen readers and small windows

The game and the workshop work by mouse, touch and keyboard. Tab goes to each llama and knot, and Enter presses it. A key that's held counts as one press, and a click with no pointer or key works on a knot as Enter does. In the workshop, Enter on a llama goes to its settings, and Escape comes back.

A screen reader is told of each move, correction, Undo and Start over, with the count of moves, and of each change and verdict in the workshop. While a knot is held, each llama's description and the cart's says whether it can take that knot.

A llama's tag marks the load that it wants, and too few, right and too many differ by more than color. Labels keep clear of knots.

In a window of 375 by 600, a game needs no scrolling, its labels are at least 11 pixels, and each knot's target is at least 24. The workshop's targets are at least 24 pixels there too. It scrolls down a little but never sideways, with its tools pinned in sight. A title that takes over two lines of the masthead is shown cut short.

In any window of at least 560 by 300, Corrals, How to play and Mute are whole and uncovered when the page is scrolled to the top, and every other control of the workshop can be reached by scrolling. In one that's no more than 480 high, the herder's panel stands beside the field, and scrolls with it.

### What later versions can't change

- A wild herd's address always gives the same puzzle, and a link always opens the same corral.
- Scores and games are saved by a corral's title, so the trail's titles stay as they are.
- Saved games name llamas and ropes by their positions, so those keep their order.
- Neither the limit of 500,000 moves nor the way that they're counted can be made stricter, or links that have been sent would stop opening.

## The files

The code is in site/src. The rules and their claims are in rules/, which has no vars or views.

| In rules/ | What it has |
|-|-|
| llama, ropes, corral, sacks, game | The rules of play, best read in that order. lemmas/sacks shows why a cascade ends |
| playthrough, corrections, progress | A game with its moves, what a retying costs, and Undo |
| solver, layouts, hints | The search for the fewest moves |
| puzzle, trail, wild, scores, title | The puzzles, the best results, and what a title may be |
| draft, faults, verdict, link | A draft and its changes, what's wrong with it, its par, and its code |

| Outside rules/ | What it has |
|-|-|
| destination, address, navigation | Which puzzle and which screen are open |
| session, steps, hinting | The game that's being played, how each step is saved and announced, and hints |
| playback, sound, grip, keys | The cascade that's being shown, its sound, the pointer and the shortcuts |
| drafting, judging, aside | The draft, its verdict, and the searches that run in a worker |
| slots, scoreboard, saved_games, unsaved_notice | What the browser keeps, and the notice when it won't |
| stage, curve, beats, remarks, draft_words | Plain functions for the layout, the animation and the herder's words |
| app, masthead, panel, trail_map, help, link_notices | The page, its dialogs, and what a link shows in place of its corral |
| frame, figures | What the board and the workshop's field both draw |
| board, posts, rigging, flights, controls, victory | The game's views |
| workshop, draft_bar, bench, opinion | The workshop's views |
| pictures/ | Drawings, which know nothing of the state |

Most tests are beside the file that they test. The page's tests of corrections, trials, links and the workshop's windows are in corrections.tests, trial.tests, made_corrals.tests and workshop_layout.tests. The page's tests share the helpers in playing.tests and making.tests, and the rules' tests share model.tests, comparing.tests, samples.tests and census.tests.

The spec functions, the claims that spell a rule out, rules/model.tests and `fewest_moves_slowly` look like copies of the code that they check. Keep them apart from it, or one slip would change both.

The page uses Stet's look, icons, dialog, menus, tooltips, shortcuts, viewport and extra/undo. It leaves out toasts, since the herder's words about a refusal should stay for as long as the llamas that they name are ringed. It leaves out extra/sortable, since a knot is dragged to a place and not into an order, and extra/zoomable, since the whole corral is always fitted to the window. The workshop's three tools are the look's segmented buttons and not tabs, since they all act on the one field.
