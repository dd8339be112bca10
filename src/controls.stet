// What each key does to the App, once its turn has come.
import extra/term_ui as ui
import extra/tui { Event, Key }
import ./app { App }
import ./catalog { Number }
import ./net { Direction }

table direction_of(key: Key) -> Direction? {
  :up or :char('w') or :char('k')    => :up
  :down or :char('s') or :char('j')  => :down
  :left or :char('a') or :char('h')  => :left
  :right or :char('d') or :char('l') => :right
  else                               => none
}

// Returns the key with its letter in lower case, and whether Shift was held.
pub fn key_of(event: Event) -> (Key, Bool)? {
  match event {
    :key(:char(letter), :plain) => (Key.char(letter.lower_ascii()), letter is 'A'..='Z')
    :key(other, :plain) => (other, false)
    :key(other, :shift) => (other, true)
    :key(:char('h'), :ctrl) => (Key.backspace, false)  // as some terminals send it
    :key(:char('j'), :ctrl) => (Key.enter, false)      // as tmux sends the keypad's
    else => none
  }
}

// The net whose try the player gives up by this key, if any.
spec fn net_to_drop(app: App, pressed: Key?) -> Number? {
  if app.mode is :asking_to_drop(marked) and pressed == :char('y') { return marked }
  :choosing(marked) = app.mode else return none
  if pressed == :char('x') and app.is_waiting(marked) and app.has_saved_try_at(marked) {
    marked
  } else {
    none
  }
}

// `is_hidden` says whether the game was hidden when the key was typed.
pub fn handle(edit app: App, event: Event, is_hidden: Bool) {
  spec pressed = key_of(event)?.0
  spec is_undo = pressed == :char('u') or pressed == :backspace
  spec is_yes = (old app).mode is :asking(_) and pressed == :char('y')
  spec dropped = if is_hidden { none } else { net_to_drop(old app, pressed) }
  spec is_yes_to_own_drop =
    (old app).mode == :asking_to_drop((old app).level.number) and pressed == :char('y')
  spec is_at_stake = (old app).has_unfinished_try() and not (old app).has_saved_try()

  // No single key loses a try that's at stake.
  claim if is_at_stake and not is_undo and not is_yes and not is_yes_to_own_drop {
    app.holds_try_of(old app) and app.has_quit == (old app).has_quit
  }

  claim if is_at_stake and not is_yes and not (old app).has_quit { ui.quit never called }

  // No key makes a best worse, and a best only ever changes to the time of a win that stands.
  claim app.keeps_bests_of(old app)

  // Short of dropping it, no key changes what's kept of another net's try, or of an unfinished one
  // that it leaves.
  claim every net: Number {
    if dropped != net and (net != (old app).level.number or (old app).has_unfinished_try()) {
      app.progress.try_at(net) == (old app).progress.try_at(net)
    }
  }

  // A drop takes that try and nothing else, and the list stays open at its net.
  claim if dropped is some(net) {
    app.has_dropped_only(net, old app) and app.mode == :choosing(net)
  }

  // On a net that isn't waiting, x does nothing.
  claim if pressed == :char('x')
      and (old app).mode is :choosing(net)
      and not (old app).is_waiting(net) {
    identical(app, old app)
  }

  // While the game isn't saving, only the answer to a question can cost a waiting net its kept try.
  claim every net: Number {
    if (old app).is_not_saving
        and (old app).is_waiting(net)
        and (old app).mode != :asking_to_drop(net) {
      app.progress.try_at(net) == (old app).progress.try_at(net)
    }
  }

  // While the game is hidden, no key changes anything, except that q quits with nothing at stake.
  claim if is_hidden {
    if pressed == :char('q') and not is_at_stake { app.has_quit } else { identical(app, old app) }
  }

  (key, is_shifted) = key_of(event) else {
    if not is_hidden { app.answer(is_yes: false) }  // Even these close the question.
    return
  }

  if is_hidden {
    if key == :char('q') and not app.has_try_at_stake() { app.leave(:quit) }
  } else if app.mode is :asking(_) | :asking_to_drop(_) {
    app.answer(is_yes: key == :char('y'))
  } else if key == :char('q') {
    app.leave(:quit)
  } else if app.mode is :playing {
    play(edit app, key, is_shifted)
  } else if app.mode is :choosing(_) {
    choose(edit app, key)
  } else {
    app.resume()
  }

  if app.has_quit { ui.quit() }
}

fn play(edit app: App, key: Key, is_shifted: Bool) {
  claim app.keeps_bests_of(old app)
  claim if (old app).has_unfinished_try()
      and not (old app).has_saved_try()
      and key != :char('u')
      and key != :backspace {
    app.holds_try_of(old app)
  }

  match key {
    :char(' ') => app.toggle_teeth()
    :char('u') | :backspace => app.undo()
    :char('r') => app.restart()
    :char('n') => app.skip(1)
    :char('p') => app.skip(-1)
    :enter => app.carry_on()
    :char('m') => app.open_list()
    :char('?') => app.open_help()
    :char('v') => app.watch_solution()
    else => if direction_of(key) is some(direction) { app.steer(direction, is_shifted) }
  }
}

fn choose(edit app: App, key: Key) {
  claim if (old app).has_unfinished_try() and not (old app).has_saved_try() {
    app.holds_try_of(old app)
  }

  match key {
    :enter => app.open_marked()
    :char('x') => app.drop_marked()
    :char('m') | :escape => app.resume()
    else => if direction_of(key) is some(direction) { app.move_mark(direction) }
  }
}
