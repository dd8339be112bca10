// What each key means.
import extra/tui { Event, Key }
import ./net { Direction }

// A key, and whether the game was hidden behind "Enlarge to 80x24" when it was typed.
pub data Keystroke { event: Event, is_hidden: Bool }

// What a key asks for. Whether that's done depends on the screen, as controls.stet says.
pub type Command =
  | steer(direction: Direction, is_shifted: Bool)
  | toggle_teeth
  | undo
  | restart
  | skip(nets: Int)
  | enter
  | toggle_list
  | escape
  | drop
  | open_help
  | watch_solution
  | yes
  | quit
  | quit_unseen  // The game is hidden, so it can't ask first.
  | other_key    // It closes a question or a page, as "any key" does.
  | other_event  // It only closes a question. Ctrl-L and a paste are like this.

// Returns none for a key that's typed while the game is hidden, unless it's q.
pub fn Keystroke.command(self) -> Command? {
  command = if key_of(@event) is some((key, is_shifted)) {
    command_of(key, is_shifted)
  } else {
    :other_event
  }

  if not @is_hidden { return command }
  if command is :quit { :quit_unseen } else { none }
}

// Returns the key with its letter in lower case, and whether Shift was held.
pub fn key_of(event: Event) -> (Key, Bool)? {
  match event {
    :key(:char(letter), :plain) => (Key.char(letter.lower_ascii()), letter is 'A'..='Z')
    :key(other, :plain) => (other, false)
    :key(other, :shift) => (other, true)
    :key(:char('h'), :ctrl) => (Key.backspace, false)  // as some terminals send it
    :key(:char('j'), :ctrl) => (Key.enter, false)      // as tmux sends the keypad's
    else => none
  }
}

fn command_of(key: Key, is_shifted: Bool) -> Command {
  match key {
    :up | :char('w' | 'k') => :steer(:up, is_shifted)
    :down | :char('s' | 'j') => :steer(:down, is_shifted)
    :left | :char('a' | 'h') => :steer(:left, is_shifted)
    :right | :char('d' | 'l') => :steer(:right, is_shifted)
    :char(' ') => :toggle_teeth
    :char('u') | :backspace => :undo
    :char('r') => :restart
    :char('n') => :skip(1)
    :char('p') => :skip(-1)
    :enter => :enter
    :char('m') => :toggle_list
    :escape => :escape
    :char('x') => :drop
    :char('?') => :open_help
    :char('v') => :watch_solution
    :char('y') => :yes
    :char('q') => :quit
    else => :other_key
  }
}
