# Who Watches Whom

This is a rowing puzzle for the browser. Each of eight rowers has a natural pace, a strength and a reaction delay. You seat them and tell each one whose oar to follow, and then see whether their rhythms lock together or ripple into chaos. There are six heats, each with a different crew and three rival times to beat.

## Running it

    stet run --watch       # serves the game at http://127.0.0.1:8080
    stet test --scripts    # runs the tests
    stet prove             # proves the claims

You need Stet and Node 22.15 or later, and Chromium for the tests. Stet's pages are experimental, and the game has only been tried in Chromium.

## Words

- A **catch** is the moment that a blade enters the water. A boat is fast when all eight come as one.
- **Stroke** is the rower at the stern, who sets the **beat** that catches are measured against. Rowers face the stern, so Stroke is in front of everyone. With a small s, a stroke is one pull by the whole crew.
- The **rig** says which seats have their oar on which side. There are four to choose from.
- An **order** tells a rower which crewmate to watch. It gives them a **line of sight** to that seat, whose **hold** is the share of a gap that they make up in one stroke.
- A **lineup** is the seats, the orders and the rig together.
- A **clash** is two oars meeting, and its **trace** follows the error back to where it began.
- The **coach** speaks from the panel beside the river. He explains each trace, and can be asked what to change.

## A first race

1. Run `stet run --watch`, and open http://127.0.0.1:8080. A first visit shows The Caterpillar, where each rower watches the back in front, and bronze takes under 52.00 s.
2. Press "Start the race", and then "Skip to the finish". The page says "No medal, in 65.96 s".
3. The first of 24 clashes is already traced: "Cleo and Ada clash in stroke 3", and "The first late catch was in stroke 2: Ben was slow to react." The error grew from "Ben +66 ms" to "Cleo +145 ms", since Cleo watches Ben.
4. Press "Change the lineup". In the crew list's "Watches" menus, choose Ada for everyone from Cleo to Hana.
5. Race again. The page says "Bronze, in 51.00 s", and "That was a clean row, and no two oars touched."

## Controls

On the boat, click or tap a rower and then whom they watch, or drag one onto another to swap seats. In the crew list, use the menus, or move a row by its handle, and the rowers in between shuffle along. The "Warm-up" chart shows where each catch would settle if nothing went wrong. The replay stacks the eight rhythms, and a click on a clash's mark traces it. With the sound on, a crew that's together plays a chord.

| Key | What it does |
|-|-|
| R | Starts the race, skips to the finish, or goes back to the lineup. |
| P | Plays or pauses. |
| N | Traces the next clash. |
| Ctrl+Z, or ⌘Z on a Mac | Undoes a change to the lineup. |
| Space, on a row's handle | Lifts the rower, whom Up and Down then move. Space again drops them. |
| An arrow, on the "Race time" slider | Pauses the race, and winds it by 0.1 s. Home and End go to either end. |

## The rules

**A rule that's marked ✓ is proved,** and the others are only tested. [What's proved and what's tested](#whats-proved-and-whats-tested) gives the limits of both.

### What must always hold

- ✓ Each seat holds exactly one rower, and each rower has exactly one seat.
- ✓ Every rig has four oars on each side.
- ✓ Nobody watches someone behind their back. Stroke watches nobody, and everyone else watches one crewmate in front. An order is accepted exactly when its crewmate is in front, however far.
- ✓ A rower adjusts only to the chosen crewmate and the boat's motion, and does respond to both. The rest of the crew can only reach them through the boat's roll and its surge, which comes at the mean of all eight catches.
- ✓ Every race ends. Each catch comes after the rower's last one, and no stroke stops the boat, rolls it past 9° or takes it over 1.5 m off course.
- ✓ Every clash is found, just once and in the order of the strokes, and nothing else is.
- ✓ Every catch in a clash's trace was at least 50 ms off, in the same direction. The rower whom it blames wasn't already that far off, that way, a stroke earlier, unless it names a daydream or a roll at the very catch where it reached them.
- ✓ A cause that the coach names is true of that rower, and did push the catch that way. So a reaction or a view is only blamed for a late catch, and only if it has some delay.
- ✓ A change that the coach advises rows exactly the time that he gives, which is faster than the lineup that he was asked about.

### Changing the lineup

- ✓ A swap exchanges just those two rowers, and a move puts its rower in the chosen seat. A new rig keeps the seats and the orders.
- ✓ Lines of sight stay with the seats when rowers move, unless the box "Orders follow rowers" is ticked. Then every order whose crewmate is still in front is kept, and anyone else has their seat's line of sight.
- A change of seats is made even if some orders can't follow, and a toast names the rowers who have new ones. That goes for a swap on the boat, a move in the list and the coach's swap. The seats and their orders are one step of Undo.
- The box is beside the Rig menu, starts clear, and is one setting for all six heats. Changing it alters no lineup, closes no race and isn't a step of Undo.
- Undo, "Reset the lineup", "Your best" and the coach's "Make the change" each set a whole lineup. The box doesn't alter that lineup, and they don't alter the box.
- A change to the lineup closes the race that's showing, and a request that changes nothing leaves it up. A refused order gets a toast, and isn't a step of Undo.

### Racing

- ✓ A race is rowed with its lineup's seats, sides and orders. Its time is when the last stroke's speed carries the boat to 250 m.
- ✓ Everyone catches the first stroke together. After that, a rower wobbles by up to 12 ms either way, or is 160 ms late in a daydream. These slips are the same in every race and every seat.
- A few rowers daydream, and two heats have wash. Nothing is left to chance, so a lineup always rows the same race.
- ✓ Every line of sight has some hold.
- A distant oar is read late. Errors travel one link of a chain in each stroke, and uneven pulls rock, turn and slow the boat.
- ✓ Two oars on one side clash when they're over 100 ms out in adjacent seats, or over 130 ms two seats apart. They never meet through a third oar, or from three seats apart.
- A stroke isn't rowed if its mean catch would come after the finish, so none of its clashes count, even before the line. The last stroke that's rowed counts in full, even after the line, though the watch stays at the finish time.
- ✓ A replay is long enough to reach the line and every clash.
- A medal takes a time under the rival's, so a dead heat goes to the rival. It offers "Next heat", if there is one. Every heat can be won without a clash, and its starting lineup wins no medal.
- ✓ A finish becomes its heat's "Your best" just when it's the first or the fastest there.

### Where a trace ends

✓ A trace starts at the later of the clash's two oars, if that was at least 50 ms late. It goes back a stroke at a time, by the steps below. A *run* is one rower's unbroken series of catches that are each at least 50 ms late, and shares of an error are rounded down.

1. At the catch where it first reaches a rower, which includes the clash itself, the first of these that applies decides.
   - If the catch is a daydream, the trace ends there.
   - If the watched crewmate's last catch was at least 50 ms late, and accounts for a third of the error, the trace passes to them.
   - If the roll pushed the catch furthest of the six causes below, and the rower's last catch had less than two thirds of the error, the trace ends there.
2. Otherwise it follows that rower to the first catch of their run, past any daydream, roll or late crewmate on the way.
3. There it ends in a daydream or passes to the watched crewmate, as above. Failing those, it ends there.

✓ If neither oar was 50 ms late, the trace starts at the earlier one, and follows early catches by the same steps. A daydream never explains one.

✓ The list of who passed the error on has the trace's earliest catch for each rower in turn, from where the error began.

The stroke that the coach names, the chart's marker and "Replay this clash" all use the catch where the trace ends.

### The reason for that catch

- ✓ A daydream explains a late catch. Otherwise the coach names whichever of six causes pushed it furthest: reaction, view, pace, roll, overcorrection or copying. A tie goes to the one named first.
- ✓ Copying pushes by how far off the beat the watched crewmate's last catch was, even under 50 ms, times the hold. Stroke copies nobody.
- ✓ When copying wins, he says who was copied and just how far off they were, though the trace doesn't pass to them. He gives the reason for that catch too, by the same rules, and stops there.
- ✓ A wobble and the boat's surge are never named, however far they pushed. If none of the six pushed the catch that way, he says that there's no single reason.

### Asking the coach

- ✓ He picks the fastest *single change*, to the millisecond: one order, one swap or another rig. He tries a swap as the boat would make it, with the box as it stands. A move of several seats isn't a single change, and may be faster than his.
- ✓ Ties go to an order, then a swap, then a rig. Among orders, the watcher nearest Stroke wins, and then the crewmate. Among swaps, the seat nearest Stroke decides, and then the other. Rigs go in the menu's order.
- ✓ His saving is the difference between the two times as they're shown, so "0.01 s" can be as little as 1 ms. He offers nothing just when no single change would show a faster time.
- He can be asked whenever a result is up, about the lineup that raced. His trials earn no best time or medal.
- His *nudge* is free, and says where to look and what it saves, or that he has nothing. For a swap it names the rower nearer Stroke.
- His *answer*, from "Tell me", replaces the nudge with the change and its time. "Make the change" closes the race, and is one step of Undo.
- ✓ Each heat has three answers. A new lineup takes one, and is refused only when three are gone. A lineup that he has already answered in that heat is free.
- That lineup is free with the box either way, and so is every lineup once the heat's gold is won. Undo and "Reset the lineup" refund nothing.
- He doesn't give an answer unless the browser can save that it was spent, since a reload would refund it. Nudges and free answers need no saving.
- His words and buttons stay up after "Change the lineup". They go when the heat, the lineup on show or the box changes, or when a race starts, and Undo doesn't bring them back.

### Saving, and several tabs

- The browser keeps each heat's latest and fastest lineup in a logbook. It keeps the box and the spent answers apart from that, and tabs share all three. Games that older versions saved still open.
- If a saved lineup breaks a rule, the whole logbook is set aside and the game starts afresh. The box and the spent answers stay.
- A change to a heat's lineup shows in any other tab on that heat, and empties its Undo. A tab that's showing a race keeps the lineup that rowed it until the race is closed.
- An order or a move applies to the rowers whom you named, in the heat's newest lineup, so it keeps another tab's work. "Make the change" replaces that work with the coach's lineup.
- A race whose lineup another tab has changed is closed even by a request that changes nothing, such as a refused order.
- A browser has no lock on its storage, so two tabs that spend an answer within a few milliseconds of each other could be counted once.

### On a touch screen

- A finger has set off once it's 15 pixels from where it landed, and turning after that changes nothing. If it sets off more up or down than sideways, it scrolls the page, wherever on the picture it starts.
- If it sets off sideways from a rower, it drags them. As with a mouse, that includes their oar, their name and the water beside them.
- Two fingers zoom. A second finger, anywhere on the page, calls off a drag on the boat or in the crew list.
- Scrolling and zooming change no lineup, and a rower who has been tapped stays picked through them.

### The picture

- Each catch and clash shows from the moment that it happens, and the boat rings each rower in a trace as they catch.
- The watch, the names and the rivals' flags never cover each other. The picture follows a boat that's off course just far enough to keep every name in view and below the watch. On a small screen, a long name is narrowed.
- The flags stand in one row at the foot of the river, or at the top while the boat is so far to starboard that a name would reach them.
- A race with over two clashes to a stroke gets small marks on the whole-race chart, and only the picked one is tied to its other oar.
- With forced colors, light or dark, both charts keep their own colors on their own dark ground, and the crew list's handles take the theme's color for text.

## What's proved and what's tested

The rules marked ✓ are proved for any crew, lineup and water, or for the coach's advice, in any of the six heats. **The proofs cover what the game works out, and not the page.** It's only tested that the page acts on the rower you picked, passes on the box as it stands, spends an answer before giving it, shows what was worked out, and saves it.

- The proofs don't rule out an internal error, which Stet calls a panic. Races and traces are tested for those on generated lineups, and any index or sum that isn't proved safe is checked at run time.
- The proofs only restate the formulas for a catch's timing. Those figures are tested, as are the warm-up, how well an oar is seen, and how the pulls and the wash move the boat.
- The sizes of the six causes are the game's own estimates. Tests find that taking the named one away would have helped its catch the most, to within 2 ms. They leave out a rower who was correcting as hard as they could.
- The watch, names and flags are tested at fourteen sizes of the river, on generated lineups. They're also tested on a boat that drifts by up to 1.5 m and turns by up to 8°, which is more than any race was found to.
- The controls, the page's words and figures, its layout from 320 pixels up and sample pixels of each picture are tested in Chromium, as is "A first race". Touches are emulated, and no real phone or screen reader has been tried. The notes to be played are tested, but not how they sound.

## The code

These paths are in site/src, where x.tests has the tests of x.stet, and helpers.tests has the steps that page tests share.

| Where | What's there |
|-|-|
| rules/ | The lineup, the race, the trace and the advice, with every claim and no page. `Lineup.reseated` makes each change of seats, for the player and the coach. No other file can build or change what `trace_back` and `advise` return. |
| regatta, playback, advice_state | The state: the heat and its lineup, the race on show, and what the coach has said. |
| dock, course | The boat before a race and during one. The dock's clicks are in picking, and its drags in carrying and fingers. |
| coach_panel | The briefing, the commentary and the result, with clash_card for a trace and advice_card for asking the coach. |
| crew_list, warm_up_panel, replay | The crew list and the two charts. The remaining files are smaller views, keys, sounds and words. |
| draw/ | The canvas pictures. draw/framing keeps the watch, the names and the flags apart. |

The spec functions, such as those in rules/trace_rules.stet, and the tests' slow models repeat the code on purpose, so that one slip can't change both. rules/heats.tests gives away the solutions. The scripts in the project's test/ folder drive the built site in Chromium, for what a page test can't set or see: a zoom, forced colors and the size of drawn words.

The page uses Stet's look, icons, dialog, toasts, tooltips and shortcuts, extra/undo, and extra/sortable with its dragging. It leaves two parts that might seem to fit.

- The crew isn't an extra/data_table, since the rows' order is the seating. They have to be dragged, and must never be sorted.
- The heats and the chart's zoom aren't tabs, since neither has a panel of its own. They use the look's segmented buttons.
