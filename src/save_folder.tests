import system { FakeDisk }

with Fs, Disk, FileInfo, FileControl = FakeDisk.new()

const file = "games/mouse/progress"

fn open() -> SaveFolder { SaveFolder.open("games/mouse").0 }

fn saved_net() -> Int? { SaveFolder.open("games/mouse").1?.net }

test "the folder is made at the first save, and the last save is what's read back" {
  var folder = open()
  expect saved_net() is none and not io.exists("games")
  expect folder.save(Progress.new(3)) is none and folder.save(Progress.new(4)) is none
  expect saved_net() == 4
}

test "a damaged file is never written to, even once it has gone" {
  Fs.files[file] = copy each("hello", "").bytes
  before = Fs.files
  (opened, progress) = SaveFolder.open("games/mouse")
  var folder = take opened
  expect progress is none and folder.save(Progress.new(1)) == :damaged and Fs.files == before

  io.remove("games/mouse/progress")
  expect folder.save(Progress.new(1)) == :damaged and Fs.files.is_empty()
}

test "a file that couldn't be read at the start is never written to" {
  Fs.files[file] = save_file.encode(Progress.new(3))
  Fs.denied = [file]
  var folder = open()
  Fs.denied = []
  expect folder.save(Progress.new(1)) == :disk(:denied) and saved_net() == 3
}

test "a second game never saves, even once the first has ended" {
  var first = open()
  expect first.save(Progress.new(3)) is none
  var second = open()
  expect second.save(Progress.new(9)) == :in_use

  _ = take first
  expect second.save(Progress.new(9)) == :in_use and saved_net() == 3
  var third = open()
  expect third.save(Progress.new(4)) is none
}

test "a write that fails leaves what was saved, keeps the folder, and can be tried again" {
  var folder = open()
  expect folder.save(Progress.new(3)) is none
  Fs.free_bytes = 0
  expect folder.save(Progress.new(4)) == :disk(:full) and saved_net() == 3

  Fs.free_bytes = 1_000_000
  var second = open()
  expect second.save(Progress.new(9)) == :in_use
  expect folder.save(Progress.new(5)) is none and saved_net() == 5
}

test "a folder that couldn't be made at first is used later, unless another game has saved there" {
  Fs.files["games/mouse"] = []
  var first = open(), second = open()
  expect first.save(Progress.new(3)) is some(:disk(_))
  expect second.save(Progress.new(9)) is some(:disk(_))

  io.remove("games/mouse")
  expect first.save(Progress.new(3)) is none
  _ = take first
  expect second.save(Progress.new(9)) == :in_use and saved_net() == 3
}

test "a folder that's removed during a game is made and held again" {
  var folder = open()
  expect folder.save(Progress.new(3)) is none
  io.remove_tree("games")
  expect folder.save(Progress.new(4)) is none and saved_net() == 4
  var second = open()
  expect second.save(Progress.new(9)) == :in_use
}

test "what's saved already isn't written again, unless it has gone" {
  var folder = open()
  expect folder.save(Progress.new(3)) is none
  Fs.free_bytes = 0
  expect folder.save(Progress.new(3)) is none

  io.remove("games/mouse/progress")
  expect folder.save(Progress.new(3)) is none and saved_net() == 3
}

test "a power cut at any point in a save leaves the old progress or the new" {
  var folder = open()
  expect folder.save(Progress.new(3)) is none
  Disk.power_loss_after = each(0..10)
  trouble = folder.save(Progress.new(4))
  Disk.restart(each(0..10))
  expect saved_net() == 4 or (saved_net() == 3 and trouble is not none)
}

// What something else may put in the saved file's place.
type Intruder = older_save | other_save | nonsense | empty

fn Intruder.contents(self) -> List<u8> {
  match self {
    :older_save => save_file.encode(Progress.new(1))
    :other_save => save_file.encode(Progress.new(1000))
    :nonsense => copy "hello".bytes
    :empty => []
  }
}

// A write makes fewer calls on the disk than this.
const most_calls = 60

type Call = Int where 0 <= it < most_calls

type Happening =
  | move
  | save
  | save_failing_at(Call)
  | intrude(Intruder)
  | remove_file
  | remove_folder

type Happenings = List<Happening> where it.size <= 20

test "a game saves until it meets a file that isn't its own, and never touches one" (
  happenings: Happenings,
) {
  var folder = open(), net = 2, has_intruder = false, has_met_one = false, may_have_met_one = false
  expect folder.save(Progress.new(1)) is none and folder.save(Progress.new(2)) is none
  for happening in happenings + [Happening.save] {
    before = Fs.files
    match happening {
      :move => net += 1
      :save => {
        is_saved = folder.save(Progress.new(net)) is none
        has_met_one = has_met_one or has_intruder
        expect if has_met_one { not is_saved } else { is_saved or may_have_met_one }
        expect if is_saved { saved_net() == net } else { Fs.files == before }
      }
      :save_failing_at(call) => {
        Fs.failing_calls = [call]
        is_saved = folder.save(Progress.new(net)) is none
        Fs.failing_calls = []
        may_have_met_one = may_have_met_one or has_intruder
        if is_saved { expect saved_net() == net }
        if has_intruder or has_met_one { expect not is_saved and Fs.files == before }
      }
      :intrude(intruder) => {
        Fs.write_file(file, intruder.contents())
        has_intruder = true
      }
      :remove_file | :remove_folder => {
        if happening is :remove_file {
          io.remove("games/mouse/progress")
        } else {
          io.remove_tree("games")
        }

        has_intruder = false
      }
    }
  }
}

test "the game's own writes never count against it, wherever two in a row fail" {
  var folder = open()
  if each(true, false) { expect folder.save(Progress.new(1)) is none }
  first_call = each(0..most_calls)
  for second_call in 0..most_calls {
    for net, call in [first_call, second_call] {
      Fs.failing_calls = [call]
      trouble = folder.save(Progress.new(net + 2))
      expect trouble is none or (trouble is some(:disk(_)) and call < most_calls - 1)
    }

    Fs.failing_calls = []
    expect folder.save(Progress.new(4)) is none and saved_net() == 4
  }
}
