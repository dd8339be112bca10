// What each key does to the App, once its turn has come.
import extra/term_ui as ui
import ./app { App }
import ./catalog { Number }
import ./keystroke { Command, Keystroke, key_of }
import ./try_rule {
  has_dropped_only, has_unfinished_try, is_at_stake, is_waiting, keeps_bests, keeps_try,
  net_to_drop,
}

// Whether this key has to wait until every write has ended, since it can leave or drop the player's
// own try. The same keys wait on every screen, x aside. There's no `else` here, so that a new
// command has to choose, and a claim on `handle` checks the choice.
pub fn needs_disk(app: App, stroke: Keystroke) -> Bool {
  command = stroke.command() else return false
  match command {
    :skip(_) | :enter | :quit | :quit_unseen => true
    :drop => app.mode is :choosing(marked) and marked == app.level.number
    :steer(_, _) | :toggle_teeth | :undo | :restart | :toggle_list | :escape => false
    :open_help | :watch_solution | :other_key | :other_event => false
    :yes => false  // A key that raises a question about that try has waited already.
  }
}

// The claims name keys and not commands, so that they cover what each key means too.
pub fn handle(edit app: App, stroke: Keystroke) {
  spec pressed = key_of(stroke.event)?.0
  spec is_undo = pressed == :char('u') or pressed == :backspace
  spec is_yes = (old app).mode is :asking(_) and pressed == :char('y')
  spec dropped = if stroke.is_hidden { none } else { net_to_drop(old app, pressed) }
  spec is_yes_to_own_drop =
    (old app).mode == :asking_to_drop((old app).level.number) and pressed == :char('y')

  // No single key loses a try that's at stake.
  claim if is_at_stake(old app) and not is_undo and not is_yes and not is_yes_to_own_drop {
    keeps_try(old app, app) and app.has_quit == (old app).has_quit
  }

  claim if is_at_stake(old app) and not is_yes and not (old app).has_quit { ui.quit never called }

  // Saved or not, a try is only left or dropped by a key that waits for the disk, or by an answer.
  claim if not needs_disk(old app, stroke)
      and not is_undo
      and not is_yes
      and not is_yes_to_own_drop {
    keeps_try(old app, app) and app.has_quit == (old app).has_quit
  }

  // No key makes a best worse, and a best only ever changes to the time of a win that stands.
  claim keeps_bests(old app, app)

  // Short of dropping it, no key changes what's kept of another net's try, or of an unfinished one
  // that it leaves.
  claim every net: Number {
    if dropped != net and (net != (old app).level.number or has_unfinished_try(old app)) {
      app.progress.try_at(net) == (old app).progress.try_at(net)
    }
  }

  // A drop takes that try and nothing else, and the list stays open at its net.
  claim if dropped is some(net) {
    has_dropped_only(old app, net, app) and app.mode == :choosing(net)
  }

  // On a net that isn't waiting, x does nothing.
  claim if pressed == :char('x')
      and (old app).mode is :choosing(net)
      and not is_waiting(old app, net) {
    identical(app, old app)
  }

  // While the game isn't saving, only the answer to a question can cost a waiting net its kept try.
  claim every net: Number {
    if (old app).is_not_saving
        and is_waiting(old app, net)
        and (old app).mode != :asking_to_drop(net) {
      app.progress.try_at(net) == (old app).progress.try_at(net)
    }
  }

  // While the game is hidden, no key changes anything, except that q quits with nothing at stake.
  claim if stroke.is_hidden {
    if pressed == :char('q') and not is_at_stake(old app) {
      app.has_quit
    } else {
      identical(app, old app)
    }
  }

  command = stroke.command() else return
  if command is :quit_unseen {
    if not app.has_try_at_stake() { app.leave(:quit) }
  } else if app.mode is :asking(_) | :asking_to_drop(_) {
    app.answer(is_yes: command is :yes)
  } else if command is :quit {
    app.leave(:quit)
  } else if app.mode is :playing {
    play(edit app, command)
  } else if app.mode is :choosing(_) {
    choose(edit app, command)
  } else if command is not :other_event {
    app.resume()
  }

  if app.has_quit { ui.quit() }
}

fn play(edit app: App, command: Command) {
  claim keeps_bests(old app, app)
  claim if is_at_stake(old app) and command is not :undo { keeps_try(old app, app) }

  match command {
    :steer(direction, is_shifted) => app.steer(direction, is_shifted)
    :toggle_teeth => app.toggle_teeth()
    :undo => app.undo()
    :restart => app.restart()
    :skip(nets) => app.skip(nets)
    :enter => app.carry_on()
    :toggle_list => app.open_list()
    :open_help => app.open_help()
    :watch_solution => app.watch_solution()
    else => {}
  }
}

fn choose(edit app: App, command: Command) {
  claim if is_at_stake(old app) { keeps_try(old app, app) }

  match command {
    :steer(direction, _) => app.move_mark(direction)
    :enter => app.open_marked()
    :drop => app.drop_marked()
    :toggle_list | :escape => app.resume()
    else => {}
  }
}
