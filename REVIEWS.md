# Reviews

## 2027-01-08, at 17eae6e

One bug, in the workshop's layout. I saw no wrong count, load, par or star, and no panic.

### Bug

**On a phone that's held sideways, the workshop hides Corrals, How to play and Mute.**

- **Input.** In a window of 844 by 340, open `?corral=1`, and press Corrals and then Workshop. Now try to press Corrals.
- **Right answer.** The three buttons can be seen and pressed, as they can in a game in that same window. README.md says that the workshop works by mouse, touch and keyboard, and Corrals is its only button that leads back to the trail.
- **What it did.** The herder's panel lies over all three, however far the page is scrolled, and a press there does nothing. It's the same at 800 by 304 and 568 by 320, and at 683 by 330, which is a small laptop at 200% zoom. At 740 by 360 only 15 of their 44 pixels show, and at 667 by 375 a tap on the middle of Corrals misses. The C key still opens the map.

### For the owner to decide

README.md allows each of these, and I saw each in the page.

- **Retying the same rope isn't always free, though the ticket says it is.** In corral 6, retie Inti's rope from Paco to Luna, and then that rope's knot at Inti to Mote. It's 2 moves, and the herder doesn't say why. The rope has lost both its ends, and making that free would let a player beat par, so I'd keep the exception.
- **A correction that leaves no moves can erase another wild herd's game.** In wild herd 1, retie Rumi's rope from Fuego to Illa. In another tab, make two moves in wild herd 2. Tie Rumi's rope back to Fuego, and reload herd 2. It's at 0 moves. The ticket says both that this is "just as Undo would have left it", which would spare herd 2, and that it's kept as any move is.
- **A hint can say that par is out of reach when a correction would reach it.** After move 3 of the ticket's first case, it says "Par is out of reach from here", and the case goes on to win in par. The ticket lets hints say to Undo, but those words are no longer true.
- **Start afresh and then a reload loses the draft for good,** and nothing asks first. A draft that has no par has no link to be got back from either.

### What I tried

All of it was in the built page, in Chromium.

- About 4,000 random sacks, retyings, corrections, Undos, Start overs and reloads, by mouse, drag, touch and keyboard, on the trail and in wild herds, trials and made corrals. After each, the loads, ropes and count matched a model that I wrote apart from the project's.
- The ticket's first and last cases, Enter held on a winning move, a knot dropped off the board, and Back to a page whose draft and stars had changed since.
- Titles that were too long, blank, or full of emoji and markup, sent through a link. Damaged links, links to corrals that can't be won, odd addresses, and leaving while a link was being judged.
- Made corrals of one, six and ten llamas, won by their hints in pars of 4, 12 and 7. Thirty quick changes to a draft that's too tangled, and a verdict and a hint with the network off.
- Whether every control can be reached, in a game and in the workshop, in 11 windows from 320 by 480 to 1280 by 450.

I didn't try a screen reader, a real phone or another browser, or run slow/every_wild_herd.sh.

## 2027-01-08, at 9a055e7

A second review of the same code, which looked where the first didn't. I found no new bug. **The bug above is still open:** at 844 by 340 the workshop's panel covers Corrals, How to play and Mute. With the browser's text size at 24 pixels, it does at 932 by 400 too.

### For the owner to decide

No rule forbids these, and I saw each in the page.

- **When a game can't be saved, nothing says so.** Fill the site's storage, give Bruno three sacks in corral 15, open corral 1 from the map, and go Back. It's at 0 moves, with no warning at any point. A draft that can't be saved does get a notice.
- **Typing into a full title drops its end, without a word.** With 30 characters in the field, each letter that's typed at the start takes one off the end, which on a phone is out of sight.
- **Large text doesn't fit a phone.** At 375 by 600 with text at 24 pixels, a trial scrolls 58 pixels sideways, and "Starts with" runs into "Wants" in the workshop. Every control can still be reached.
- **On a narrow phone, the map's stars lie over some sketches.** See corral 16 at 360 pixels wide.

### What I tried

All but the last was in the built page, in Chromium.

- About 4,800 random steps in the workshop, by mouse and touch, including removing llamas, moving the cart, Undo and reloads. After each, the ropes, loads and ringed faults matched a model of my own.
- The verdicts on 136 of those drafts. Four were too tangled, and the other 132 matched a plain search of my own, including 36 of "no way".
- Stars, games, a draft and a link that were saved by builds of a62c532, 36457b6 and da44015, as far as each had them. All came back as they were.
- Storage that was blocked, full, or cleared from another tab. A worker whose script stalled, or came back as HTML. A trial that was reloaded, reached by Forward, or opened by its address.
- Double clicks, a pen, two fingers, a long press, turning the phone with a knot held, and a broad finger on each part of every gate llama on the trail. Titles through an input method, and shortcuts with other modifiers and a Cyrillic layout.
- A game of 1,500 moves, with a reload, a correction and a hint, each well under a second. Six hundred wild herds, of which the slowest opened in 0.1 s.
- Whether every control can be reached in a game, a trial, a win, the workshop, the map and the help, in 14 windows from 320 to 2560 wide and at two text sizes. Dark mode and forced colors, by eye.
- slow/every_wild_herd.sh with `--js`, which passed for all 99,999 herds.

I didn't try a screen reader, a real phone or another browser.
