// Spots the parts of a key that a poor connection has split. Up is Esc [ A, and that A would gnaw
// if it came by itself.
import extra/tui { Event }

pub type SplitKey {
  // Whether the last key was Esc.
  follows_escape: Bool = false,
  // Whether a key has begun with Esc [ or Esc O, and its letter is still to come.
  awaits_letter: Bool = false,
}

pub fn SplitKey.new() -> SplitKey { SplitKey {} }

// Takes each key as it arrives, and returns whether it's to do nothing. An Esc that comes by itself
// acts as usual, since there's no telling yet.
pub fn SplitKey.swallows(edit self, event: Event) -> Bool {
  followed_escape = replace(edit @follows_escape, event == :key(:escape, :plain))

  // The library reads Esc [ and Esc O as Alt keys once it has given up waiting for the rest.
  if event is :key(:char('[' | 'O'), mods)
      and (mods is :alt or (mods is :plain and followed_escape)) {
    @awaits_letter = true
    return true
  }

  match event {
    :key(:char('a'..='z' | 'A'..='Z'), :plain) => replace(edit @awaits_letter, false)
    // A whole arrow acts, and shows that no more of an earlier key is on its way.
    :key(:up | :down | :left | :right, _) => {
      @awaits_letter = false
      false
    }
    else => @awaits_letter
  }
}
