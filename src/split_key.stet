// Loses a key that a poor connection has split. Up is Esc [ A, and that A would gnaw if it came by
// itself. It takes two stages, one on each side of the terminal library:
//
//     bytes -> MiddleBuffer -> the library -> events -> TailFilter -> the game
//
// If the library gives up on Esc [ it tells the view, but it drops anything longer without a word,
// and then reads the rest as typing. So the MiddleBuffer holds back the middle of a key, such as
// the 1;2 of Esc [ 1;2 A, until the key's end arrives. Every break that the library sees is then
// one that it reports, and the TailFilter swallows what's left of that key.
import screen_io { ScreenIo }
import extra/tui { Event }

type Place = between_keys | after_escape | in_middle

pub type MiddleBuffer { ready: List<u8> = [], held: List<u8> = [], place: Place = :between_keys }

pub fn MiddleBuffer.new() -> MiddleBuffer { MiddleBuffer {} }

pub fn MiddleBuffer.push(edit self, sent: [u8]) {
  for byte in sent {
    @held.push(byte)
    if @place is :in_middle and byte is '0'..='9' | ';' | '[' { continue }

    @ready.append(replace(edit @held, []))
    @place = match byte {
      0x1b => :after_escape
      '[' | 'O' if @place is :after_escape => :in_middle
      else => :between_keys
    }
  }
}

pub fn MiddleBuffer.take_ready(edit self, max_bytes: Size) -> List<u8> {
  rest = @ready.split_off(min(max_bytes, @ready.size))
  replace(edit @ready, rest)
}

shared port Unread = MiddleBuffer { push, take_ready }

default Unread = MiddleBuffer {}

// The terminal, with its input passed through a MiddleBuffer.
pub data Keyboard {}

pub Keyboard is ScreenIo {
  fn read(self, max_bytes: Size) -> ScreenIo.read {
    loop {
      ready = Unread.take_ready(max_bytes)
      if not ready.is_empty() { return :bytes(ready) }
      answer = ScreenIo.read(max_bytes)
      :bytes(sent) = answer else return answer
      Unread.push(sent)
    }
  }

  forward size, palette, is_full_screen, hold, release, draw, write, wait_for_resize, suspend
}

pub type TailFilter {
  // Whether the last key was Esc.
  follows_escape: Bool = false,
  // Whether a key has begun with Esc [ or Esc O, and its letter is still to come.
  awaits_letter: Bool = false,
}

pub fn TailFilter.new() -> TailFilter { TailFilter {} }

// Takes each key as it arrives, and returns whether it's to do nothing. An Esc that comes by itself
// acts as usual, since there's no telling yet.
pub fn TailFilter.swallows(edit self, event: Event) -> Bool {
  followed_escape = replace(edit @follows_escape, event == :key(:escape, :plain))

  // The library reads Esc [ and Esc O as Alt keys once it has given up waiting for the rest.
  if event is :key(:char('[' | 'O'), mods)
      and (mods is :alt or (mods is :plain and followed_escape)) {
    @awaits_letter = true
    return true
  }

  match event {
    :key(:char('a'..='z' | 'A'..='Z'), :plain) => replace(edit @awaits_letter, false)
    // A whole arrow acts, and shows that no more of an earlier key is on its way.
    :key(:up | :down | :left | :right, _) => {
      @awaits_letter = false
      false
    }
    else => @awaits_letter
  }
}
