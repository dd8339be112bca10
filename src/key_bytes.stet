// Holds back the middle of a key, such as the 1;2 of Esc [ 1;2 A, until the key's end arrives.
//
// If the library gives up on Esc [ it tells the view, but it drops anything longer without a word,
// and then reads the rest as typing. This way, every break that it sees is one that it reports.
import screen_io { ScreenIo }

type Place = between_keys | after_escape | in_middle

pub type KeyBytes { ready: List<u8> = [], held: List<u8> = [], place: Place = :between_keys }

pub fn KeyBytes.new() -> KeyBytes { KeyBytes {} }

pub fn KeyBytes.push(edit self, sent: [u8]) {
  for byte in sent {
    @held.push(byte)
    if @place is :in_middle and byte is '0'..='9' | ';' | '[' { continue }

    @ready.append(replace(edit @held, []))
    @place = match byte {
      0x1b => :after_escape
      '[' | 'O' if @place is :after_escape => :in_middle
      else => :between_keys
    }
  }
}

pub fn KeyBytes.take_ready(edit self, max_bytes: Size) -> List<u8> {
  rest = @ready.split_off(min(max_bytes, @ready.size))
  replace(edit @ready, rest)
}

shared port Unread = KeyBytes { push, take_ready }

// The terminal, with its input passed through a KeyBytes.
pub data Keyboard {}

pub Keyboard is ScreenIo {
  fn read(self, max_bytes: Size) -> ScreenIo.read {
    loop {
      ready = Unread.take_ready(max_bytes)
      if not ready.is_empty() { return :bytes(ready) }
      answer = ScreenIo.read(max_bytes)
      :bytes(sent) = answer else return answer
      Unread.push(sent)
    }
  }

  forward size, palette, is_full_screen, hold, release, draw, write, wait_for_resize, suspend
}

default Unread = KeyBytes {}
