# Reviews

The bugs in these two reviews have been mended, and their questions settled. README.md says what holds today.

## 2027-01-08, of e62e0bc

One bug was found.

### Bug: a tab that's showing a race gives an order or a move to the wrong rower

It happens once another tab has changed that heat's seats, with "Orders follow rowers" ticked or clear.

**Input.** Start with an empty logbook, and open The Daydreamer in two tabs. In the first, race to the finish and leave the result up. In the second, swap Otto and Jun on the boat. The first still lists Ines, Otto, Jun, Kofi, Lena, Milo, Noor and Pia, as README.md says it should. Then do one of these in the first tab's crew list.

| What the player does | The right answer | What the page did |
|-|-|-|
| Sets "Lena watches" to Jun | Lena watches Jun | Lena watches Otto, the daydreamer |
| Moves Otto to Bow, by keyboard | Otto is at Bow | Jun is at Bow and Otto is just behind Stroke, while the list announces "Dropped Otto, 8 of 8 in Seats." |
| Sets "Lena watches" to Ines, where the second tab swapped Otto and Lena instead | Otto's order is left alone | Otto, who watched Kofi, now watches Ines (with the box clear) |

**Why.** SPEC.md has the player assign the seats and choose the crewmate whom each rower copies, and these controls name the rowers. Acting on the named rowers would be right, and so would refusing with a word of why. The page changes someone whom the player didn't choose, gives no warning, and saves that for both tabs. Undo does take it back.

### For the owner to decide

README.md names each of these gaps, so they aren't counted as bugs.

- **With the box ticked, doing the coach's swap by hand can slow the boat.** In The Daydreamer, with the ticket's "these orders" (48.99 s), he spends an answer on "Swap Kofi and Pia, for 48.82 s. My swaps leave orders with the seats." That swap on the boat rows 49.66 s, which is bronze and not silver. A player who only has the free nudge has no "Make the change" to use.
- **With the box ticked, he can say "No single change is faster" when one swap is.** In The Daydreamer, use the Battleship rig and seat Jun, Lena, Milo, Noor, Kofi, Ines, Otto and Pia. Noor watches Lena, Pia watches Kofi, and the rest watch the rower just in front. That's bronze in 49.59 s, and he finds nothing, adding the same warning. Swapping Milo and Noor wins silver in 49.49 s.
- **One bad lineup in the saved logbook takes away every heat's medal and lineup, without a word.** A rower was seated twice in The Final's saved lineup, and The Daydreamer's silver was gone after a reload. The old text is kept in storage, but the page can't bring it back. It took an edit by hand to get there.

### What was tried

All of it was on the built page, in Chromium.

- **The rules, against a separate model** whose traces and advice follow README.md, on 180 lineups across the six heats. Sixty were searched for as extremes, such as the fewest strokes, the most clashes (283) and the latest clash after the line. Every time, clash count and answer from the coach agreed, and so did the words of all 10,158 traces. Asking took at most about 0.2 s.
- **900 random steps against a model of the lineup:** swaps on the boat, moves in the list by drag, click and keys, orders, rigs, the box, Undo, resets, "Your best", races, heats and reloads. Nothing differed.
- Double clicks on the race's and the coach's buttons at five widths, and Undo, R or another heat in the middle of a drag. Typing a name into a "Watches" menu, full storage, and pictures of touch screens from 320 pixels up and of the boat at its widest drift. No bug showed.
- Two tabs that spend an answer in the same millisecond are counted once, as README.md warns. That only favors the player.

Sound, screen readers and other browsers weren't tried.

## 2027-01-08, a second review, of 902d1cc

Two more bugs were found. The code hasn't changed since the first review, so its bug is still open.

### Bug: on a touch screen, pinching or scrolling over the boat swaps two rowers

**Input.** Open The Daydreamer's starting lineup on a touch screen of 390 by 800. Then do one of these.

| What the player does | The right answer | What the page did |
|-|-|-|
| Puts one finger on Jun and then another on Milo, and spreads them briskly, by 60 pixels each in steps of 6 | The page zooms, and the seats stay | No zoom, and Ines and Jun have swapped seats |
| Swipes up from the open water between Kofi's blade and Milo's, by 120 pixels, drifting 20 to the right | The page scrolls, and the seats stay | No scroll, and Lena and Milo have swapped seats |

**Why.** The player assigns the seats, and README.md says that a swap is dragging one rower onto another. A pinch isn't that, and this swipe starts and ends on water. Both gestures zoom or scroll when they start on the bank, and a gentler pinch on the same two rowers zooms, unless both fingers land at once. On a phone the names are tiny, and the boat lies where a thumb scrolls down to the crew list. The swap is saved, with no toast. Undo takes it back, but not after a reload or a change of heat.

Both gestures also swap rowers at 768 by 1024. The touches were Chromium's emulated ones, and no real phone was tried.

### Bug, of looks only: the watch covers the names of port rowers near the stern

**Input.** In a window of 768 by 1024, race The Final's starting lineup, and wind it to 10.00 s.

**The right answer.** Amara's name and the watch can both be read. The last ticket asked for just that where a rival's flag covered a name.

**What the page did.** The watch's panel lies over her name, and leaves "ra". It covers her from about 7 s to 14 s, as it does at 1179 by 800 and 667 by 375. In Lopsided, seat Tilly, Bruno, Pip, Greta, Wren, Max, Sam and Olga, with the starting rig and lines of sight. At 560 by 800 and 30.00 s, it hides both Tilly's name and Pip's, just as their oars clash. It wasn't seen at widths of 390, or of 1180 and up.

### For the owner to decide

- **A clash just before the line can go uncounted.** A stroke isn't rowed at all if its mean catch would come after the finish, though README.md says that the last stroke counts in full. Hares and Tortoises' starting lineup finishes in 79.45 s. By the timing rules Zara would catch at 79.10 s, and Uma would clash with her at 79.35 s. The replay has Zara wait with her blade in the air, and counts 243 clashes, not 244. A separate model found this in 439 of 180,000 random lineups, and never in a race that's called clean.
- **With a light high-contrast theme, every second lane of the replay's chart is pale on white.** Turn on forced colors, and race The Final. Hugo's name and rhythm can hardly be seen, and nor can the crew list's handles. Nothing promises that mode.

### What was tried

All of it was on the built page, in Chromium, apart from the model. Nothing else showed.

- **Sound,** by recording the notes that the page starts. A whole race has each catch and clash once, at 1× and at 4×, and a clash's replay has just its own. At 4× with the processor slowed sixfold, one stroke of 38 was silent. Nobody listened to it.
- **Leaving the page and coming Back,** with and without the browser's page cache, while another tab changed the orders, the rig, the box and the heat. Also a frozen tab, storage cleared under a result, and storage blocked, where the game plays on and says that it can't save.
- **The keyboard:** where the focus goes through a race, shortcuts with the help open or after the focused control has gone, Home, End and Page Up on the slider, and Enter held on "Ask the coach". The result screen's controls all have names in the accessibility tree, though no screen reader was tried.
- **Pointers:** drags with the right and middle buttons, a drop outside the window, a flick, and slow or shaky taps. Also short windows, and the help on a phone that's on its side.
- **The warm-up,** in the model: on 30,000 random lineups, 400 strokes of settling move no catch by over 2 ms from where the page's 30 leave it.
