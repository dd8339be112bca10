import ./attempt { Step, Try }
import ./catalog { Number }
import ./player { moves_for }
import ./progress { Score }

// The keys are moves, and r for a restart.
fn try_at(net: Number, keys: Str) -> Try {
  steps: List<Step> = keys.char_list().map(key => {
    if key == 'r' { :restart } else { :move(moves_for("{key}")[0]) }
  })

  Try { start: catalog.level(net).puzzle.start, steps }
}

// Net 1 has been cleared and restarted, and a try at net 5 has been lost.
fn sample() -> Progress {
  var progress = Progress.new(5)
  _ = progress.add_win(1, Score { taken: 4, par: 4, given: 7 })
  progress.set_try(1, Try { ..try_at(1, "ddDrd"), steps_to_best: 3 })
  progress.set_try(5, try_at(5, "sddArSD"))
  progress
}

test "what's encoded is read back" {
  progress = each(sample(), Progress.new(1), Progress.new(Int.max_value()))
  expect decode(encode(progress)) == progress
}

test "a file that's cut short, added to or changed in any byte is refused" {
  contents = encode(sample())
  expect decode("hello") is none and decode(contents + [0]) is none
  for at in 0..contents.size {
    expect decode(contents[..at]) is none
    var changed = copy contents
    changed[at] ^= 1
    expect decode(changed) is none
  }
}

test "a try that can't have been played is refused, whichever net it's on" {
  (net, keys) = each(
    (2, "w"),            // There's no cord that way.
    (5, "SDd"),          // It goes on after a loss.
    (2, "drr"),          // The second restart isn't a step.
    (2, ""),             // There's nothing to take back.
    (1, "ddD"),          // It isn't unfinished.
    (4, "ddddDaaAdAr"),  // It has a win, but the net has no best.
  )
  var progress = sample()
  progress.set_try(net, try_at(net, keys))
  expect decode(encode(progress)) is none
}

test "a best that's out of time, or slower than a win in the net's try, is refused" {
  (taken, keys) = each((0, "d"), (8, "d"), (5, "ddDr"))
  var progress = Progress.new(1)
  _ = progress.add_win(1, Score { taken, par: 4, given: 7 })
  progress.set_try(1, try_at(1, keys))
  expect decode(encode(progress)) is none
}
