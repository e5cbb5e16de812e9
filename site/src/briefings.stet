// What the coach says about each heat.
import ./rules/heats { Heat }

pub table story(heat: Heat) -> Text {
  :caterpillar =>
    "Each of these novices copies the back in front, a moment late. By the bow, seven "
      + "moments have added up. Change who sits where and who watches whom, until all eight catch as one."
  :daydreamer  =>
    "Otto is strong and quick, but three times in a race his mind wanders and he catches "
      + "late. To begin with, six people take their time from him."
  :lopsided    =>
    "It's the family outing, and all the grown-ups have sat down to port. The boat leans, "
      + "veers and drags its rudder."
  :hares       =>
    "These eight met this morning. Zara wants 38 strokes a minute, and Tomas won't be hurried "
      + "past 33. Someone has to set the beat."
  :wash        =>
    "A launch is out on the river, and its wash will hit you three times. A crew that's only "
      + "just together will be shaken apart."
  :final       =>
    "Here are two daydreamers, a giant, a sprinter and a wave at halfway. You've met all of "
      + "these problems before, but never in one boat."
}

pub table hint(heat: Heat) -> Str {
  :caterpillar => "Put slow reactions where they can watch Stroke, and let quick ones relay the beat."
  :daydreamer  => "Let nobody watch Otto. One rig even has a seat where his oar can't hit another."
  :lopsided    => "Even out the two sides' strength. An oar near the bow turns the boat the most."
  :hares       => "Put a middling pace at Stroke. A hare who watches a tortoise lands near the beat."
  :wash        => "A roll makes one side early and the other late, so watching across the boat doubles it."
  :final       => "Hide the daydreamers first. Then pair quick paces with late oars, and balance the sides."
}
