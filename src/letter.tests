// The player reasons from the letter, so it mustn't promise more than the game keeps.
import random
import ./filing { Drawer }
import ./game { Game }
import ./testing/player { right, sit_down }

// The words on the screen, without the frame's sides or the line breaks.
fn letter_as_read() -> Text {
  var player = sit_down(size: (80, 22))
  player.press("?").replace("│", " ").words().list().join(" ")
}

// After two looks in each cabinet and in each row, the first request could be in another drawer.
fn even_looks_leave_a_guess(seed: Int) -> Bool {
  var played = Game.new(seed), rng = random.stream(seed, 1)
  for cabinet in 0..5 {
    for row in [cabinet, (cabinet + 2) % 5] { _ = played.open(Drawer { cabinet, row }) }
  }

  played.move_on()
  twins = List.filled_by(10, _ => game.twin_of(played, edit rng))
  twins.any(twin => game.right_drawer_in(twin) != game.right_drawer_in(played))
}

test "looks that are evenly spread can leave a guess, so the letter doesn't call them enough" {
  expect List.filled_by(20, seed => even_looks_leave_a_guess(seed)).has(true)
  expect not letter_as_read().contains("enough if you spread them")
}

// All that the letter may say. Add a sentence only with the claim or the test that makes it true.
const promises = [
  // The claims on `face` and `plates`.
  "I never labeled anything, and never needed to",
  // The claim on `System.place`, and `System.is_learnable`.
  "One thing about a tool tells me its cabinet, and another its drawer, though not every cabinet has its drawers sorted by the same thing",
  // A System has one order for each feature.
  "Wherever I sort by the same thing, I keep the same order",
  // `System.is_learnable`.
  "Length and wear run up or down",
  // chance.tests.
  "The rest go as I like them",
  // fairness.stet, whose first five looks try every cabinet.
  "You've time to open 10 drawers, and it's enough if you try every cabinet and choose each look well",
  // The claims on `Game` and `Game.open`. NOTES.md has the one case in which fewer come.
  "Then 6 customers will want things you haven't seen",
  "A find earns 3 points, and a wrong drawer costs 1",
  "Reopening is free",
  // chalk.tests.
  "Chalk your guesses on drawers and cabinet tops",
  // The claim on `is_flagged`.
  "A guess gets a ✗ once you see a thing there that doesn't fit",
  // The claims on `Scene.chalk_tally`.
  "I'll judge them at the end",
]

test "the letter says just what's proved or tested" {
  sentences = paragraphs.join(" ").trim_suffix(".").split('.').map(part => "{part.trim()}")
  expect sentences == promises.map(promise => "{promise}")
}

test "the whole letter, with its keys, shows in the smallest window" {
  words = letter_as_read()
  expect words.contains(paragraphs.join(" "))
  expect words.contains(keys.map(((key, action)) => "{key} {action}").join(" "))
}

test "the letter fits the smallest window, and closing it doesn't open a drawer" {
  var player = sit_down(size: (80, 22))
  screen = player.press("?")
  expect screen.contains("To my apprentice") and screen.contains("go into the workshop")
  expect not screen.contains("…")
  expect player.press(each("\r", " ", "?")).contains("10 looks left")
}

test "the letter gives the real rules, and no key plays while it's open" {
  var player = sit_down()
  words = player.press("?{right}mc").replace("│", " ").words().list().join(" ")
  expect words.contains("open 10 drawers") and words.contains("6 customers")
  expect words.contains("A find earns 3 points, and a wrong drawer costs 1. Reopening is free.")

  var untouched = sit_down()
  expect player.press("\r") == untouched.press("")
}
