# Who Watches Whom

A rowing puzzle on a 2D canvas. Seat eight rowers, tell each one whose oar to follow, and see whether their rhythms lock together or ripple into chaos. There are six heats, each with a different crew and three times to beat.

    stet run --watch       # serves it at http://127.0.0.1:8080
    stet test --scripts    # needs Node 22.15 or later, and Chromium
    stet prove

It's written in Stet, whose pages are experimental. It has only been tried in Chromium.

## How to play

1. **Set the lineup.** On the boat, pick a rower and then whom they watch, or drag one onto another to swap seats. The crew list does both jobs too, and works with the keyboard. Tick "Orders follow rowers" to keep the orders by name when seats change. The warm-up chart shows where each catch would settle if nothing went wrong.
2. **Race** over 250 m. Turn the sound on, and a crew that's together plays a chord.
3. **Read the replay.** It stacks the eight rhythms, and draws each clash's path back to its first late catch. Mend that, and race again. On the "Race time" slider, each arrow key pauses the race and winds it by 0.1 s.
4. **Ask the coach** if you're stuck. After any finished race he gives a nudge for free, and in each heat he'll give three answers.

The browser keeps your latest and your fastest lineup for each heat. Tabs on the same heat share its lineup, so a change in one shows in the other, and empties that tab's Undo. A tab that's showing a race keeps the lineup that rowed it until the race is closed.

**An order or a move applies to the rowers whom you named,** in the heat's newest lineup, so it keeps another tab's work. A move puts its rower in the seat that you chose. If the crewmate is now behind the watcher's back, the lineup is left alone, the race closes, and a toast says why.

## On a touch screen

- **A finger that sets off more up or down than sideways scrolls the page,** wherever on the picture it starts. It has set off once it's 15 pixels from where it landed, and turning after that changes nothing.
- **One that sets off sideways from a rower drags them.** As with a mouse, that includes their oar, their name and the water beside them. Taps give orders.
- **Two fingers zoom.** A second finger, anywhere on the page, calls off a drag on the boat or in the crew list.
- **Scrolling and zooming change no lineup,** and a rower who has been tapped on the boat stays picked through them.

## Orders follow rowers

Lines of sight stay with the seats when rowers move, unless "Orders follow rowers" is ticked. It's beside the Rig menu, and starts clear.

- **While it's ticked, changing seats keeps the orders by name.** A rower who moves goes on watching the same crewmate, and those who watched that rower go on watching them. That goes for a swap on the boat and a move in the crew list, including the rowers who shuffle along. The seats and their orders are one step of Undo.
- **Nobody watches someone behind their back, even so.** The move is still made, and every order that can be kept is. A rower whose crewmate is now behind them takes the line of sight that goes with their seat, as they would with the box clear. So does a rower who leaves Stroke, and whoever takes Stroke watches nobody. A toast names those who have new orders.
- **It's one setting for all six heats.** The browser remembers it, tabs share it, and older games load with it clear. Ticking or clearing it changes no lineup, closes no race, and isn't a step of Undo.
- **Undo, "Reset the lineup" and "Your best" each set a whole lineup,** which is the same with the box ticked or clear. They leave the box alone, and so does "Make the change".

## Asking the coach

He tries each *single change* to the lineup that raced: one rower watching another crewmate in front, any two rowers swapping seats, or another rig. He picks the fastest, to the millisecond. His trials never earn a best time or a medal.

- **He tries each swap as the boat would make it,** with orders following just while "Orders follow rowers" is ticked. So making his change by hand rows his time.
- **Ties** go to an order, then a swap, then a rig. Among orders, the watcher nearest Stroke wins, then the target. Among swaps, the seat nearest Stroke decides, then the other seat. Rigs go in the menu's order.
- **The nudge** says where to look and what it saves, which is the difference between the two times as the page shows them. For a swap he names the rower nearer Stroke. If nothing saves 0.01 s, he says so, and offers no answer.
- **The answer,** from "Tell me", is the change and its time, and takes the nudge's place. "Make the change" closes the race and sets that whole lineup, as one step of Undo, even if another tab has changed the lineup since. The usual toast names anyone whose order couldn't follow.
- **Each heat has three answers.** A lineup that he has already answered in that heat is free, with the box either way, and so is every lineup once its gold is won. The browser remembers what's spent, and tabs share it. Undo and "Reset the lineup" refund nothing.
- **If the browser can't save that an answer was spent, he doesn't give it,** since a reload would refund it. Nudges and free answers still work. A browser has no lock on its storage, so two tabs that spend within a few milliseconds of each other could be counted once.
- **His words and buttons stay up** after "Change the lineup". They go when the heat or the lineup on show changes, when the box changes in any tab, or when a race starts, and Undo doesn't bring them back. He can be asked again while a result is up.

## Where a trace ends

A *run* is one rower's unbroken series of catches that are each at least 50 ms late. Exactly 50 is in the run, and 49 breaks it. A trace starts at the later of the clash's two oars, and goes back a stroke at a time:

1. **At the catch where it first reaches a rower,** which includes the clash itself, the first of these that applies decides:
   - If the catch is a daydream, the trace ends there.
   - If the watched crewmate's last catch was at least 50 ms late, and accounts for a third of the error, the trace passes to them.
   - If the boat's roll pushed the catch furthest of the six causes below, and the rower's last catch had less than two thirds of the error, the trace ends there.
2. **Otherwise it follows that rower to the first catch of their run,** however much their lateness swings, and past any daydream, roll or late crewmate on the way.
3. **At the run's first catch** it ends in a daydream or passes to the watched crewmate, as above. Failing those, it ends there.

Shares of an error are rounded down. Early traces follow the same rules with early catches, though a daydream never explains one. The stroke that the coach names, the list of who passed the error on, the chart's marker and "Replay this clash" all use the catch where the trace ends.

## The reason that the coach gives

A daydream explains a late catch. Otherwise he names whichever of six causes pushed it furthest: reaction, view, pace, roll, overcorrection or copying. A tie goes to the one named first.

- **Copying** pushes by how far off the beat the watched crewmate's last catch was, in the trace's direction, times the hold of that line of sight. It counts even if they were under 50 ms off. Stroke copies nobody.
- **When copying wins,** he says who was copied and how far off they were. A second sentence gives the reason for that catch, by the same rules, and he stops there even if it's copying too. Naming a crewmate doesn't pass the trace to them.
- **A wobble and the boat's surge are never named,** even where one pushed further than the cause that is. If none of the six pushed a catch that way, which is very rare, he says that there's no single reason.

## Where the brief was silent

- **Stroke watches nobody,** since every other oar is behind their back. They still feel the boat. Anyone in front counts as visible, though a distant oar is read late.
- **A clash can come from rushing.** If neither oar was 50 ms late, it's traced from the earlier oar to its first *early* catch.
- **Only neighboring oars on one side clash:** over 100 ms out in adjacent seats, or over 130 ms two seats apart. Two oars never meet through a third, or from three seats apart.
- **Errors need a start.** Everyone wobbles by up to 12 ms, a few rowers daydream, and two heats have wash. None of it is left to chance, so a lineup always rows the same race.
- **A stroke isn't rowed if its mean catch would come after the finish,** so its clashes don't count, even one that would have come before the line.
- **The last stroke that's rowed counts in full.** A clash in it after the bow has crossed the line is counted and traced like any other. The replay runs on to show it, while the watch stays at the finish time.
- **A race with over two clashes to a stroke** gets small marks on the whole-race chart, and only the picked one is tied to its other oar.
- **The rivals' flags** stand in one row at the foot of the river. While the boat is so far to starboard that a name would reach them, they're at the top.
- **The watch, the names and the flags never cover each other.** The picture follows a boat that's off course just far enough to keep every name in view, and below the watch. On a small screen, a long name is narrowed to keep it off its neighbor.
- **With forced colors,** light or dark, both charts keep their own colors on their own dark ground, and the crew list's handles take the theme's color for text.
- There are four rigs to choose from.
- Changing the lineup calls off the race that's showing. A dead heat goes to the rival.

## The rules, and how they're kept

**The proofs cover the game's rules, and not the page.** That the page acts on the rower you picked, shows what the rules work out, and saves it, is only tested. Nor do the proofs rule out an internal error, which Stet calls a panic.

These are proved, for any crew, lineup and water:

- **Each seat holds exactly one rower,** and each rower has exactly one seat.
- **Every rig has four oars on each side.** Changing it keeps the seats and the orders.
- **Nobody watches someone behind their back.** Everyone but Stroke watches one crewmate in front, and an order is accepted exactly when its target is in front. A race is rowed with its lineup's seats, sides and orders.
- **When orders follow rowers, every order whose crewmate is still in front is kept,** however the seats change. Everyone else has their seat's line of sight. When orders don't follow, every line of sight stays with its seat.
- A swap exchanges just those two rowers, and a move puts its rower in the chosen seat. That the others shuffle along in order is only tested.
- **A rower adjusts only to the chosen crewmate and the boat's motion,** all through a race. The rest of the crew can only reach them through the boat's roll and its surge, which comes at the mean of all eight catches.
  - They do respond to both, by the amounts in rules/timing.stet, and every line of sight has some hold.
  - Their slips are the same in every race and every seat. After the first stroke, which everyone catches together, a slip is 160 ms in a daydream, and otherwise at most 12 ms either way.
- **Every race ends.** Each catch comes after the rower's last one, and no stroke stops the boat, rolls it past 9° or takes it over 1.5 m off course. The time is when the last stroke's speed carries the boat to 250 m. How the pulls and the wash give that speed, and the roll and the distance, is only tested.
- **Every clash is found, just once, and nothing else is.** A race lists them in the order of its strokes.
- A replay is long enough to reach the line and every clash.
- **Every trace starts, passes on, ends and picks its reasons as "Where a trace ends" and "The reason that the coach gives" say.** These hold too:
  - Each step goes back one stroke, to the same rower or the one they watched. Every catch in a clash's trace was at least 50 ms off, in the same direction.
  - It only passes to a crewmate at the catch where it reached a rower, or at the first catch of their run.
  - **The rower whom it blames wasn't already 50 ms off,** in the same direction, one stroke earlier. The only exception is when it names a daydream or a roll at the very catch where it reached them.
  - **Unless it names a daydream, it names the largest of the six causes,** for a copied crewmate's catch too. Their sizes are the game's own estimates, and that those match what happened is only tested.
  - **Whoever it says was copied is the crewmate whom that rower watched,** and one stroke earlier they were off in that direction by just the figure that it gives.
  - **A cause that it names is true of that rower,** in either sentence. A daydreamer did slip by 160 ms in that stroke, and a slower or quicker pace is slower or quicker than Stroke's. A roll threw the catch that way, and whoever overcorrected had aimed for the other side of the beat. A reaction or a view is only blamed for a late catch, and only if it has some delay, however small.
  - The list of who passed the error on has the trace's earliest catch for each rower in turn, from its origin on.
- A finish becomes "Your best" just when it's that heat's first or fastest, and the other heats are left alone.
- **The coach picks the fastest single change,** in any of the six heats: one order, one swap or another rig, with the box either way. His swaps carry the orders, by the rule above, just when he's told that it's ticked. A move of several seats in the list isn't a single change, and may be faster than his.
  - His change rows exactly the time that he gives, which is faster than the lineup that he was asked about. Ties go as "Asking the coach" says.
  - His saving is the difference between the two times as they're shown, so "0.01 s" can be as little as 1 ms. He offers nothing only when none of his changes would show a faster time.
- **The record of spent answers never has over three lineups for a heat.** A new lineup takes one, and is refused only when three are gone. One that's already there takes none, and the other heats are left alone.

These are only tested:

- Races and traces don't panic, on generated lineups, and each clash can be picked by its mark on the chart. Indexes and sums that the compiler can't prove safe are checked at run time.
- The formulas for a catch's timing give the right figures. The proofs only restate them.
- Of the six causes, taking the named one away would have helped its catch the most, to within 2 ms, in either sentence. That leaves out a rower who was correcting as hard as they could.
- The figures for how well an oar is seen from each seat, and the warm-up.
- Errors travel one link in each stroke, and uneven pulls rock, turn and slow the boat.
- Every heat can be won without a clash, and its starting lineup wins no medal. A medal takes a time under the rival's.
- A saved lineup that breaks a rule is refused. The whole logbook is then set aside, and the game starts afresh. Spent answers are saved apart from it, and stay spent.
- The coach's words and buttons: that they're about the lineup on show and the box as it stands, that his change rows his time when it's made by hand, when they go, and that they work by keyboard and fit. They're in a status region, but no screen reader has been tried.
- An answer is paid for before it's given, through reloads, other tabs and full storage, until gold makes it free. Asking earns no best time or medal, and logbooks from before there were answers still load.
- "Orders follow rowers": that orders follow just while it's ticked, that it's remembered and shared, that it disturbs no lineup, race or Undo, that a change of seats is one step of Undo with its orders, and whom the toast names.
- The watch, the names and the flags stay in view and off each other, at fourteen sizes of the river. That's tried on generated lineups, and on a boat that drifts by up to 1.5 m and turns by up to 8°, which is more than any race was found to.
- Two tabs don't overwrite each other's lineups, or disturb each other's races. Each control acts on the chosen rowers, even in a tab whose seats are out of date.
- Each catch and clash shows from the moment that it happens, and the boat rings each rower in a trace as they catch.
- The page races the lineup that it shows, and traces the clash that's picked. Each of the coach's reasons is read back, as are the trace's marks on the chart and on the boat.
- With forced colors, the charts, the handles and the icons keep their contrast.
- Swipes in every direction, and pinches on the boat and the crew list. The touches are Chromium's emulated ones, and no real phone has been tried.
- The page's gestures, controls, saving and layout from 320 pixels up, the figures that it shows, and sample pixels of the boat and both charts. The notes to be played are tested, but not how they sound.

## The code

In site/src, rules/ has the lineup, the race, the trace and the coach's advice, with no vars or views. The claims about carried orders, traces and advice are on `carry_orders`, `trace_back` and `advise`, and no other file can build or change a trace or advice. rules/trace_rules.stet states the trace's rules for its claims, apart from the code. draw/ has the canvas pictures. regatta.stet, playback.stet and consultation.stet hold the state, and the other files are the views and their words. rules/heats.tests gives away the solutions. The scripts in test/ drive the built site in Chromium, for what a page test can't set or see: a zoom, forced colors and the size of drawn words.

The page uses Stet's look, icons, dialog, toasts, tooltips and shortcuts, extra/undo, and extra/sortable with its dragging. It leaves two parts that might seem to fit:

- **extra/data_table,** for the crew. The rows' order is the seating, so they have to be dragged and must never be sorted.
- **tabs,** for the heats and the chart's zoom. A heat changes the whole page and the zoom rescales one chart, so neither has a panel of its own. They use the look's segmented buttons.
