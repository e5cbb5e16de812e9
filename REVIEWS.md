# Reviews

## 2027-01-08, of e62e0bc

One bug was found.

### Bug: a tab that's showing a race gives an order or a move to the wrong rower

It happens once another tab has changed that heat's seats, with "Orders follow rowers" ticked or clear.

**Input.** Start with an empty logbook, and open The Daydreamer in two tabs. In the first, race to the finish and leave the result up. In the second, swap Otto and Jun on the boat. The first still lists Ines, Otto, Jun, Kofi, Lena, Milo, Noor and Pia, as README.md says it should. Then do one of these in the first tab's crew list.

| What the player does | The right answer | What the page did |
|-|-|-|
| Sets "Lena watches" to Jun | Lena watches Jun | Lena watches Otto, the daydreamer |
| Moves Otto to Bow, by keyboard | Otto is at Bow | Jun is at Bow and Otto is just behind Stroke, while the list announces "Dropped Otto, 8 of 8 in Seats." |
| Sets "Lena watches" to Ines, where the second tab swapped Otto and Lena instead | Otto's order is left alone | Otto, who watched Kofi, now watches Ines (with the box clear) |

**Why.** SPEC.md has the player assign the seats and choose the crewmate whom each rower copies, and these controls name the rowers. Acting on the named rowers would be right, and so would refusing with a word of why. The page changes someone whom the player didn't choose, gives no warning, and saves that for both tabs. Undo does take it back.

### For the owner to decide

README.md names each of these gaps, so they aren't counted as bugs.

- **With the box ticked, doing the coach's swap by hand can slow the boat.** In The Daydreamer, with the ticket's "these orders" (48.99 s), he spends an answer on "Swap Kofi and Pia, for 48.82 s. My swaps leave orders with the seats." That swap on the boat rows 49.66 s, which is bronze and not silver. A player who only has the free nudge has no "Make the change" to use.
- **With the box ticked, he can say "No single change is faster" when one swap is.** In The Daydreamer, use the Battleship rig and seat Jun, Lena, Milo, Noor, Kofi, Ines, Otto and Pia. Noor watches Lena, Pia watches Kofi, and the rest watch the rower just in front. That's bronze in 49.59 s, and he finds nothing, adding the same warning. Swapping Milo and Noor wins silver in 49.49 s.
- **One bad lineup in the saved logbook takes away every heat's medal and lineup, without a word.** A rower was seated twice in The Final's saved lineup, and The Daydreamer's silver was gone after a reload. The old text is kept in storage, but the page can't bring it back. It took an edit by hand to get there.

### What was tried

All of it was on the built page, in Chromium.

- **The rules, against a separate model** whose traces and advice follow README.md, on 180 lineups across the six heats. Sixty were searched for as extremes, such as the fewest strokes, the most clashes (283) and the latest clash after the line. Every time, clash count and answer from the coach agreed, and so did the words of all 10,158 traces. Asking took at most about 0.2 s.
- **900 random steps against a model of the lineup:** swaps on the boat, moves in the list by drag, click and keys, orders, rigs, the box, Undo, resets, "Your best", races, heats and reloads. Nothing differed.
- Double clicks on the race's and the coach's buttons at five widths, and Undo, R or another heat in the middle of a drag. Typing a name into a "Watches" menu, full storage, and pictures of touch screens from 320 pixels up and of the boat at its widest drift. No bug showed.
- Two tabs that spend an answer in the same millisecond are counted once, as README.md warns. That only favors the player.

Sound, screen readers and other browsers weren't tried.
