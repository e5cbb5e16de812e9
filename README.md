# Who Watches Whom

A rowing puzzle on a 2D canvas. Seat eight rowers, tell each one whose oar to follow, and see whether their rhythms lock together or ripple into chaos. There are six heats, each with a different crew and three times to beat.

    stet run --watch    # serves it at http://127.0.0.1:8080
    stet test           # needs Node 22.15 or later, and Chromium
    stet prove

It's written in Stet, whose pages are experimental. It has only been tried in Chromium.

## How to play

1. **Set the lineup.** On the boat, pick a rower and then whom they watch, or drag one onto another to swap seats. The crew list does both jobs too, and works with the keyboard. The warm-up chart shows where each catch would settle if nothing went wrong.
2. **Race** over 250 m. Turn the sound on, and a crew that's together plays a chord.
3. **Read the replay.** It stacks the eight rhythms, and draws each clash's path back to its first late catch. Mend that, and race again.

The browser keeps your latest and your fastest lineup for each heat.

## Where a trace ends

A *run* is one rower's unbroken series of catches that are each at least 50 ms late. Exactly 50 is in the run, and 49 breaks it. A trace goes back from the clash a stroke at a time:

1. **At the catch where it first reaches a rower,** which includes the clash itself, the first of these that applies decides:
   - If the catch is a daydream, the trace ends there.
   - If the watched crewmate's last catch was at least 50 ms late, and accounts for a third of the error, the trace passes to them.
   - If the boat's roll pushed the catch furthest, and the rower's last catch had less than two thirds of the error, the trace ends there.
2. **Otherwise it follows that rower to the first catch of their run,** however much their lateness swings, and past any daydream, roll or late crewmate on the way.
3. **At the run's first catch** it ends in a daydream or passes to the watched crewmate, as above. Failing those, it ends with whatever pushed that catch furthest: reaction, view, pace, roll or overcorrection.

Early traces follow the same rules with early catches, though a daydream never explains one. The coach's sentence, the list of who passed the error on, the chart's marker and "Replay this clash" all use the catch where the trace ends.

## Where the brief was silent

- **Stroke watches nobody,** since every other oar is behind their back. They still feel the boat. Anyone in front counts as visible, though a distant oar is read late.
- **A clash can come from rushing.** If neither oar was 50 ms late, it's traced to its first *early* catch.
- **Errors need a start.** Everyone wobbles by up to 12 ms, a few rowers daydream, and two heats have wash. None of it is left to chance, so a lineup always rows the same race.
- Lines of sight stay with the seats when rowers move. There are four rigs to choose from.
- Changing the lineup calls off the race that's showing. A dead heat goes to the rival.

## The rules, and how they're kept

These are proved, for calls that don't panic:

- **Each seat holds exactly one rower,** and each rower has exactly one seat.
- **Every rig has four oars on each side.**
- **Nobody watches someone behind their back.** Everyone but Stroke watches one crewmate in front, and an order is accepted exactly when its target is in front.
- **A rower adjusts only to the chosen crewmate and the boat's motion.** Given those two, their own last catch and their own slip, their next catch is the same whatever the rest of the crew did. That's proved of the function that times one catch, for times of up to eleven days. That a race gives it the right catches and motion, and that it does respond to them, is only tested.
- Each catch that's timed comes after the rower's last one. No stroke stops the boat, rolls it past 9° or takes it over 1.5 m off course.
- Two oars are only found to clash if they're on the same side, and over 100 ms apart. Finding every clash is only tested.
- Each step of a trace goes back one stroke, to the same rower or the one they watched, and to a catch that was at least 50 ms off in the same direction.
- **The rower whom a trace blames wasn't already 50 ms off,** in the same direction, one stroke earlier. The only exception is when it names a daydream or a roll at the very catch where it reached them. It only passes to a crewmate where it reached a rower, or at the first catch of their run. Where a trace starts, whether it passes on or ends at those two catches, and that the cause it names is the right one are only tested.

These are only tested:

- Errors travel one link in each stroke, and uneven pulls rock, turn and slow the boat.
- Every heat can be won without a clash, and its starting lineup wins no medal.
- A saved lineup that breaks a rule is refused.
- The page's gestures, controls, saving and layout, the figures that it shows, and sample pixels of the boat and both charts. The notes to be played are tested, but not how they sound.

## The code

In site/src, rules/ has the lineup, the race and the trace, with no vars or views. draw/ has the canvas pictures. regatta.stet and playback.stet hold the state, and the other files are the views and their words. rules/heats.tests gives away the solutions.

The page uses Stet's look, icons, dialog, toasts, tooltips and shortcuts, extra/undo, and extra/sortable with its dragging. It leaves two parts that might seem to fit:

- **extra/data_table,** for the crew. The rows' order is the seating, so they have to be dragged and must never be sorted.
- **tabs,** for the heats and the chart's zoom. A heat changes the whole page and the zoom rescales one chart, so neither has a panel of its own. They use the look's segmented buttons.
