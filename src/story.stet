// What the game says to the player.
import ./app { LastKey }
import ./chalk { Tally }
import ./game { Stage, customer_count, points_per_find }
import ./places { all_places }
import ./scene { Scene }

pub type Mood = plain | good | bad

pub data Line { text: Text, mood: Mood = :plain }

table Customer | title: Str       | request: Str {
  baker        | "The baker"      | "Be quick, I've loaves in the oven."
  vicar        | "The vicar"      | "He could lay hands on it in the dark."
  ferryman     | "The ferryman"   | "He borrowed it the year of the flood."
  teacher      | "The teacher"    | "I do hope you've done your homework."
  fiddler      | "The fiddler"    | "No other will do. I've tried them."
  beekeeper    | "The beekeeper"  | "No sudden moves. Some came with me."
  undertaker   | "The undertaker" | "Take your time. My client will wait."
  doctor       | "The doctor"     | "Best not ask what it's for."
  clockmaker   | "The clockmaker" | "He never took more than four seconds."
  innkeeper    | "The innkeeper"  | "There's a bet on you at the inn."
  sister       | "His sister"     | "You should see what he did to my pantry."
}

// Two lines: what's going on, and then what to make of it.
pub fn narration(scene: Scene, last_key: LastKey) -> [Line; 2] {
  var lines = match scene.game.stage {
    :browsing => browsing(scene)
    :searching(_) => searching(scene)
    :served(item) => served(scene, item.name())
    :over => ending(scene)
  }

  // A customer speaks in the first line, so that's never the one to give way.
  if reply(scene, last_key) is some(text) { lines[1] = Line { text } }
  lines
}

// What's said in answer to the last key, until the next.
fn reply(scene: Scene, last_key: LastKey) -> Text? {
  match last_key {
    :ordinary | :came_back => none
    :nothing_to_take_back => "Nothing to take back."
    :asked(:quit) => "Press q again to quit."
    :asked(:start_again) => "Press n again for a new workshop."
    :asked(:open) => "Press Enter again to open {scene.selected_drawer().name()}."
  }
}

// The words for the message, if there is one. Each stage says which of its lines they replace.
fn message_line(scene: Scene) -> Line? {
  match try scene.message {
    :looked_in(drawer) => Line {
      text: "You open {drawer.name()}. What do these things have in common?",
    }
    :reopened(drawer) => Line { text: "You look through {drawer.name()} again, which is free." }
    :wrong(drawer) => Line {
      text: "It isn't in {drawer.name()}, and that costs a point. But what is in there?",
      mood: :bad,
    }
    :stays_shut(drawer) => Line {
      text: "{why_shut(scene.game.stage)}, so {drawer.name()} stays shut.",
    }
  }
}

// No drawer stays shut while a customer waits.
table why_shut(stage: Stage) -> Str {
  :browsing => "You have no looks left"
  :over     => "The day is over"
  else      => "Nobody is waiting"
}

fn browsing(scene: Scene) -> [Line; 2] {
  event = message_line(scene)
    else Line { text: "Nothing is labeled, but everything has its place." }
  advice = match scene.game.looks_left {
    0 => Line { text: "Study your notebook, then press c to call the first customer.", mood: :good }
    _ if scene.is_holding_chalk() => Line {
      text: "Write a guess with m, u, l, w or s, or press k to put the chalk down.",
    }
    game.look_count => Line { text: "Choose a drawer with the arrows, and open it with Enter." }
    else => Line { text: "Filter with m, u, l, w or s to see where else such things turn up." }
  }

  [event, advice]
}

fn searching(scene: Scene) -> [Line; 2] {
  visitor = customer(scene, scene.game.finds)
  advice = message_line(scene)
    else Line { text: "Which drawer is it in? Each wrong one costs a point." }
  [Line { text: "{visitor.title} comes in. \"{visitor.request}\"" }, advice]
}

fn served(scene: Scene, item_name: Str) -> [Line; 2] {
  proved require scene.game.stage is :served(_)

  visitor = customer(scene, scene.game.finds - 1)
  advice = if scene.game.has_more_customers() {
    "Press c to call the next customer."
  } else if scene.game.finds < customer_count {
    "Every drawer is open, so there's nothing left to find. Press c to close up."
  } else {
    "That was the last customer. Press c to close up."
  }

  event = message_line(scene) else Line {
    text: "Found it! {visitor.title} is glad of the {item_name}. You earn {points_per_find} points.",
    mood: :good,
  }

  [event, Line { text: advice }]
}

fn ending(scene: Scene) -> [Line; 2] {
  proved require scene.game.stage is :over

  played = scene.game
  shown = if scene.is_reviewing_chalk() { "Your chalk" } else { "His system" }
  best = customer_count * points_per_find
  mistakes = played.wrong_drawers.with_noun("wrong drawer", "wrong drawers")
  words = verdict(best - played.score(), played.knew_cabinets())
  [
    Line {
      text: "You scored {played.score()} out of {best}, with {mistakes}. {shown} is shown above.",
    },
    Line { text: "He sends word: \"{words}\"", mood: :good },
  ]
}

pub fn chalk_line(tally: Tally) -> Text {
  places = all_places.size
  "Your chalk: {tally.right} of {places} right, and {tally.right_early} before the first customer."
}

// The line that follows the narration once the day is over.
pub fn parting_line(scene: Scene) -> Text {
  choices = "Press n for a new workshop, or q to quit."
  message = message_line(scene) else return choices
  "{message.text} {choices}"
}

table verdict(points_lost: Int, knew_cabinets: Bool) -> Str {
  0     | _     => "Forty years, and nobody else ever saw it. The shop is yours."
  1..=2 | _     => "Nearly as I'd have done it. You'll make a journeyman."
  3..=6 | true  => "You have the cabinets, I think. Now mind the drawers."
  3..=6 | false => "Not bad, but be sure of the cabinet before the drawer."
  _     | _     => "I could hear the rummaging from my garden."
}

// The villagers come in turn, and each workshop begins with a different one.
fn customer(scene: Scene, earlier_visits: Size) -> Customer {
  count = Customer.all.size
  Customer.all[(scene.workshop_number.floor_mod(count) + earlier_visits) % count]
}
