// Chooses keys at random, for players with different habits.
import random { Rng }
import /src/filing { Drawer, all_drawers }
import /src/testing/player { arrows_between, down, left, right, up }
import /src/testing/screen { Spot }
import ./rules { Model, filter_keys }

// How a player plays. Each share is of the turns that the one before it leaves.
pub data Habits {
  // The chance of going straight to the drawer that holds the request.
  skill: F64,
  slipping: F64? = none,
  undoing: F64? = none,
  chalking: F64? = none,
}

// The keys of one turn.
pub fn choose_turn(model: Model, habits: Habits, edit hand: Rng) -> List<Text> {
  if habits.slipping is some(share) and hand.chance(share) {
    choose_slips(edit hand)
  } else if habits.undoing is some(share) and hand.chance(share) {
    List.filled(1 + hand.below(3), "z")
  } else if habits.chalking is some(share) and hand.chance(share) {
    choose_chalk_keys(model, edit hand)
  } else {
    choose_keys(model, habits.skill, edit hand)
  }
}

pub fn keys_to_pull(from: Drawer, to: Drawer) -> List<Text> {
  arrows_between((from.cabinet, from.row), (to.cabinet, to.row)) + ["\r"]
}

// A few keys. `skill` is the chance of going straight to the drawer that holds the request.
fn choose_keys(model: Model, skill: F64, edit hand: Rng) -> List<Text> {
  if hand.chance(0.6) {
    keys = [up, down, left, right, " ", "c", "c", "c", "x", "m", "u", "l", "w", "s", "M", "W", "S"]
    return List.filled(1 + hand.below(2), "{keys[hand.below(keys.size)]}")
  }

  if model.phase is :waiting(item) and hand.chance(skill) {
    return keys_to_pull(
      model.cursor,
      all_drawers.filter(drawer => model.contents[drawer].has(item))[0],
    )
  }

  keys_to_pull(model.cursor, all_drawers[hand.below(25)])
}

// The presses that leave his label on this spot, where the chalk is.
fn keys_to_be_right(model: Model, spot: Spot) -> List<Text> {
  for key in filter_keys {
    var trial = copy model
    for presses in 1..=5 {
      trial.act(key, none)
      if trial.is_his_label(spot, trial.words[spot]) { return List.filled(presses, "{key}") }
    }
  }

  panic("no key writes his label")
}

// A few keys for a player who likes the chalk, and is sometimes right.
fn choose_chalk_keys(model: Model, edit hand: Rng) -> List<Text> {
  spot = model.chalk_at else return ["k"]
  if hand.chance(0.25) { return keys_to_be_right(model, spot) }
  keys = [up, up, up, down, left, right, "x", "k", "m", "u", "l", "w", "s", "M", "U", "L", "W", "S"]
  List.filled_by(1 + hand.below(4), _ => "{keys[hand.below(keys.size)]}")
}

// A few keys for a player whose fingers slip: some way out of the letter or the chalk, or none, and
// then keys that may ask a question or answer one.
fn choose_slips(edit hand: Rng) -> List<Text> {
  ways_back = ["x", "?\r", "? ", "??", "?z\r", "k\r", "k ", "kk", "kz", "kmzz", "k?\r\r"]
  slips = ["\r", " ", "\r\r", "\r ", " \r", "\rz", "\rp\r", "p\r", "q", "n", "qn\r", "\rqz"]
  keys = "{ways_back[hand.below(ways_back.size)]}{slips[hand.below(slips.size)]}"
  keys.char_list().map(key => "{key}")
}
