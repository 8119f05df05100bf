// Tells the terminal's keys apart, and passes each to the app, which says what it does.
import extra/term_ui as ui
import extra/tui
import ./app { App, Key, random_workshop }
import ./items { Feature }

pub fn listen(edit state: App, is_window_too_small: Bool) {
  ui.intercept_keys(event => {
    key = key_of(event)
    match state.press(key, is_window_too_small) {
      some(:quit) => ui.quit()
      some(:start_again) => state.start_again(random_workshop())
      none => {}
    }

    // The others go on to term_ui, which sees to Ctrl-C, Ctrl-Z and Ctrl-L.
    key is not :other
  })
}

fn key_of(event: tui.Event) -> Key {
  :key(pressed, :plain) = event else return :other
  match pressed {
    :left => :arrow(:left)
    :right => :arrow(:right)
    :up => :arrow(:up)
    :down => :arrow(:down)
    :enter | :char(' ') => :enter
    :escape => :escape
    :char('x') => :erase
    :char('k') => :chalk
    :char('c') => :call
    :char('z') => :take_back
    :char('?') => :help
    :char('n') => :start_again
    :char('q') => :quit
    :char(letter) => feature_key(letter) else :other
    else => :other
  }
}

// A feature's key is its initial, and Shift turns it backward.
fn feature_key(letter: Char) -> Key? {
  for feature in Feature.all {
    initial = Char(feature.title[0])
    if letter == initial.lower_ascii() { return :feature(feature, 1) }
    if letter == initial { return :feature(feature, -1) }
  }

  none
}
