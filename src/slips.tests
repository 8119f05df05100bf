// One stray key doesn't cost the player the game. The examples are in workshop 7, in the smallest
// window.
import ./app { App }
import ./testing/player { Player, down, left, resume, right, up }
import ./testing/screen { filter_of, front, story_lines }
import ./testing/setups { after_ten_looks, in_workshop_7, moments_of_day, on_opening_letter }

const quit_question = "Press q again to quit."
const new_game_question = "Press n again for a new workshop."

// The second line under the cabinets, after these keys.
fn second_line(edit player: Player, keys: Str) -> Text { story_lines(player.press(keys))[1] }

test "q asks first, and any other key withdraws the question and does its own job" {
  var player = in_workshop_7()
  advice = second_line(edit player, "\r")
  expect second_line(edit player, "q") == quit_question
  expect player.press("").contains("9 looks left")

  expect second_line(edit player, "w") == advice
  expect filter_of(player.screen_after("")) == "any any any worn any"
  expect second_line(edit player, "qz") == advice
  expect filter_of(player.screen_after("")) == "any any any any any"

  expect second_line(edit player, "q") == quit_question and not player.has_quit()
  _ = player.press("q")
  expect player.has_quit()
}

test "at the end, n and q each ask first, and neither answers for the other" {
  var player = after_ten_looks()
  _ = player.press("c")
  before = story_lines(player.serve_everyone())
  for (key, question) in [
    ("n", new_game_question),
    ("q", quit_question),
    ("n", new_game_question),
  ] {
    screen = player.press("{key}")
    expect story_lines(screen) == [before[0], "{question}", before[2]]
    expect screen.contains("No. 7") and screen.contains("Score 18") and not player.has_quit()
  }

  screen = player.press("n")
  expect screen.contains("10 looks left") and not screen.contains("again")
}

test "q quits at once in the letter, and in too small a window" {
  var player = in_workshop_7()
  match each((0, 0), (1, 1), (79, 22), (80, 21), (80, 22)) {
    (80, 22) => _ = player.press("?")
    size => player.resize(size)
  }

  _ = player.press("q")
  expect player.has_quit()
}

test "a key withdraws a question even in too small a window, and resizing doesn't" {
  key = each("", "x")
  var player = in_workshop_7()
  _ = player.press("q")
  player.resize((60, 20))
  _ = player.press(key)
  player.resize((80, 22))
  expect (second_line(edit player, "") == quit_question) == (key == "")
  _ = player.press("q")
  expect player.has_quit() == (key == "")
}

test "a second Enter on the opening letter asks before it spends a look" {
  var player = on_opening_letter()
  expect second_line(edit player, "\r\r") == "Press Enter again to open A1."
  expect player.press("").contains("10 looks left")
  expect player.press(" ").contains("9 looks left")

  var mover = on_opening_letter()
  expect story_lines(mover.press("\r{right}\r"))[0].starts_with("You open B1.")
}

test "an Enter after the letter still asks after resizing, but not after a key in between" {
  (key, words, looks) = each(("", "Press Enter again to open A1.", 10), ("x", "You open A1.", 9))
  var player = on_opening_letter()
  _ = player.press("\r")
  player.resize((60, 20))
  _ = player.press(key)
  player.resize((80, 22))
  screen = player.press("\r")
  expect screen.contains(words) and screen.contains("{looks} looks left")
}

test "questions leave the chalk, its mark and its steps alone" {
  var player = in_workshop_7()
  expect player.press("k{right}{right}{up}m").contains("▶━ C bone ━━◀")
  expect second_line(edit player, "q") == quit_question
  expect player.press("").contains("Chalk in hand")

  marked = player.press("m")
  expect marked.contains("▶━ C brass ━◀") and marked.contains("Chalk in hand")
  expect not marked.contains("again")
  expect second_line(edit player, "\r\r") == "Press Enter again to open C1."
  expect player.press("").contains("10 looks left")
  expect player.press("z") == marked
}

test "one Enter too many after the chalk or the letter asks before it costs a point" {
  var player = after_ten_looks()
  before = story_lines(player.press("c"))
  expect before[0].starts_with("The doctor") and before[2].starts_with("Find: knotted line")
  player.walk_to("C1")
  for keys in ["km\r\r", "?\r\r", "kmzz\r"] {
    screen = player.screen_after("{keys}")
    expect story_lines(screen.text()) == [before[0], "Press Enter again to open C1.", before[2]]
    expect front(screen, "C1") == "╺━ bone ━━╸" and screen.text().contains("Score 0")
  }

  screen = player.press("kk\r")
  expect screen.contains("It isn't in C1") and screen.contains("Score -1")
}

test "there's no question about a drawer that would stay shut, or that's open already" {
  var player = after_ten_looks()
  for (name, event) in [
    ("C1", "You have no looks left, so C1 stays shut."),
    ("A1", "You look through A1 again, which is free."),
  ] {
    player.walk_to(name)
    lines = story_lines(player.press("k\r\r"))
    expect lines[0] == event and lines[1].starts_with("Study your notebook")
  }
}

// Every printable key, and some others. Ctrl-C isn't one, since it's meant to quit at once.
fn all_keys() -> List<Text> {
  List.filled_by(95, index => "{Char(u8(' ' + index))}")
    + [up, down, left, right, "\r", "\t", "\x1b", "\x7f"].map(key => "{key}")
}

// The program has ended, or the game of that moment has given way to another.
fn has_lost_game(player: Player, moment: App) -> Bool {
  player.has_quit()
    or player.now().workshop_number != moment.now().workshop_number
    or player.now().game.opened.size < moment.now().game.opened.size
}

test "at the cabinets, a game is only thrown away by q or n twice in a row" {
  moments = moments_of_day(each(1, 2)).filter(moment => not moment.is_reading_letter)
  for index, key in all_keys() {
    // Each key is tried at the end, and at every tenth moment before it.
    for age, moment in moments {
      if (age + index) % 10 != 0 and moment.now().game.stage is not :over and key is not "q" | "n" {
        continue
      }

      var player = resume(moment)
      _ = player.press(key)
      expect not has_lost_game(player, moment)
      _ = player.press(key)
      expect has_lost_game(player, moment)
        == (key == "q" or (key == "n" and moment.now().game.stage is :over))
    }
  }
}

test "any other key withdraws a question, and does just what it would have done" {
  (asking_key, is_over) = each(("q", false), ("q", true), ("n", true))
  moments = moments_of_day(3).filter(
    moment => not moment.is_reading_letter and (moment.now().game.stage is :over) == is_over
  )
  for index, key in all_keys().filter(each => each != asking_key) {
    moment = moments[index % moments.size]
    var player = resume(moment), unasked = resume(moment)
    _ = player.press(asking_key)
    expect player.screen_after(key).runs() == unasked.screen_after(key).runs()
    expect not has_lost_game(player, moment)

    // The question wasn't a step, and z doesn't bring it back.
    expect player.screen_after("z").runs() == unasked.screen_after("z").runs()
  }
}

// The drawers that have been opened, the looks that are left and the score.
fn standing(player: Player) -> (Int, Int, Int) {
  played = player.now().game
  (played.opened.size, played.looks_left, played.score())
}

test "Enter or Space asks just when it could be one too many, and would open a drawer" {
  (way_back, should_ask) = each(
    ("?\r", true),
    ("? ", true),
    ("km\r", true),
    ("k{up.repeat(5)} ", true),
    ("kmzz", true),
    ("k?\r\r", true),
    ("??", false),
    ("?\x1b", false),
    ("kk", false),
    ("kc", false),
    ("mz", false),
    ("?\rp", false),
  )
  moments = moments_of_day(4).filter(moment => {
    not moment.is_reading_letter
      and not moment.now().is_holding_chalk()
      and moment.now().game.stage is not :over
  })

  var questions = 0
  for index, moment in moments {
    (pull, answer) = [("\r", "\r"), ("\r", " "), (" ", "\r"), (" ", " ")][index % 4]
    var player = resume(moment)
    _ = player.press(way_back)
    before = standing(player)

    // A key that does nothing shows that this pull is meant.
    var sure = resume(player.state)
    pulled = sure.screen_after("p{pull}")
    if should_ask and standing(sure) != before {
      expect second_line(edit player, pull)
        == "Press Enter again to open {player.now().selected_drawer().name()}."
      expect standing(player) == before
      expect player.screen_after(answer).runs() == pulled.runs()
      questions += 1
    } else {
      expect player.screen_after(pull).runs() == pulled.runs()
    }
  }

  expect (questions > 0) == should_ask
}
