// Plays whole games from the keyboard, and compares each screen with the model.
import random
import /src/filing { all_drawers }
import /src/game
import /src/items { Item }
import /src/testing/player { Player, sit_down }
import ./choosing { Habits, choose_turn, keys_to_pull }
import ./comparing { expect_screen }
import ./rules { Model }

fn model_of(player: Player) -> Model {
  Model {
    contents: Map.of(all_drawers, drawer => (drawer, copy game.peek(player.now().game, drawer))),
  }
}

// Types the keys in one burst, and compares the screen with the model.
fn press_in_both(edit player: Player, edit model: Model, keys: [Text]) {
  screen = player.screen_after(keys.join(""))
  request: Item? = if player.now().game.stage is :searching(item) { item } else { none }
  for key in keys { model.follow_key(key, request) }
  expect_screen(model, screen)
  expect not player.has_quit()
}

// With marks there's more to try after closing up: swapping the labels, and then filtering, pulling
// and taking steps back while the marks and their flags show.
const turns_to_review_marks = 25

// Returns the model as it is some turns after the end of the game.
fn expect_game_like_model(seed: Int, rows: Int, habits: Habits, turns_after_end: Int = 5) -> Model {
  var player = sit_down(seed, size: (80, rows)), hand = random.stream(seed, 1)
  var model = model_of(player), turns_closed = 0
  while turns_closed < turns_after_end {
    press_in_both(edit player, edit model, choose_turn(model, habits, edit hand))
    if model.phase is :closed { turns_closed += 1 }
  }

  model
}

test "the screen agrees with the model through a full day" {
  rows = each(22, 24, 31, 32, 60)
  expect expect_game_like_model(seed: rows, rows, Habits { skill: 0.7 }).finds == 6
}

test "the screen agrees with the model when wrong guesses end the day early" {
  expect expect_game_like_model(seed: each(1, 2), rows: 24, Habits { skill: 0.0 }).finds < 6
}

test "the screen agrees with the model through a day with the chalk" {
  rows = each(22, 23, 32)
  habits = Habits { skill: 0.7, chalking: 0.5 }
  model =
    expect_game_like_model(seed: 100 + rows, rows, habits, turns_after_end: turns_to_review_marks)

  // Otherwise the counts and the flags at the end would hardly have been tried.
  expect model.right_at_first_call > 0 and model.right_marks() != model.right_at_first_call
  expect 0 < model.right_marks() < model.words.size
}

test "the screen agrees with the model through a day of taking steps back" {
  seed = each(0..4)
  habits = Habits { skill: 0.7, chalking: 0.25, undoing: 0.3 }
  model = expect_game_like_model(seed, rows: 22, habits, turns_after_end: turns_to_review_marks)
  expect model.finds == 6
}

test "the screen agrees with the model through a day of slips" {
  seed = each(0..6)
  habits = Habits { skill: 0.7, chalking: 0.1, undoing: 0.1, slipping: 0.4 }
  _ = expect_game_like_model(seed, rows: 22, habits, turns_after_end: turns_to_review_marks)
}

// A day in which the player opens up to this many wrong drawers, spread over the customers. One of
// them may stray, and the rest are in the cabinet that holds the request.
fn day_of_mistakes(seed: Int, mistakes: Int, strays: Bool) -> Model {
  var player = sit_down(seed, size: (80, 22)), hand = random.stream(seed, 1)
  var model = model_of(player), drawers = copy all_drawers
  hand.shuffle(edit drawers)
  for drawer in drawers[..10] {
    press_in_both(edit player, edit model, keys_to_pull(model.cursor, drawer))
  }

  stray_turn = hand.below(3)
  while model.phase is not :closed {
    if model.phase is not :waiting(_) {
      press_in_both(edit player, edit model, ["c"])
      continue
    }

    home = player.right_drawer()
    is_stray = strays and model.mistakes.size == stray_turn
    wrong = drawers.first_where(drawer => {
      drawer != home
        and not model.opened.has(drawer)
        and (drawer.cabinet != home.cabinet) == is_stray
    })

    errs = model.mistakes.size < mistakes and hand.chance(0.8)
    drawer = if errs { wrong else home } else { home }
    press_in_both(edit player, edit model, keys_to_pull(model.cursor, drawer))
  }

  model
}

test "his verdict agrees with the model, wherever and whenever the mistakes were made" {
  var verdicts = Set<Text>()
  for seed in 0..27 {
    verdicts.add(day_of_mistakes(seed, mistakes: seed % 9, strays: seed % 2 == 0).verdict())
  }

  expect verdicts.size == 5
}
