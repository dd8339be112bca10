// All that the game remembers: the player's place, bests and unfinished tries.
import bytes { Bytes }
import ./attempt { Attempt, Try }
import ./catalog { Number }

// The time in which a net was cleared. It has that net's par and the time given beside it, since
// making a net takes too long to do for every one that has been cleared.
pub data Score { taken: Size, par: Size, given: Size }

// Three for matching par, and two for using at most half of the time that's allowed over it.
pub fn Score.stars(self) -> Size {
  if @taken <= @par { return 3 }
  if 2 * @taken <= @par + @given { 2 } else { 1 }
}

pub type Progress {
  pub readonly net: Number,
  pub readonly bests: Map<Number, Score> = Map(),
  // This is copied with the App, at every key and beat, so the copies share the tries.
  pub readonly tries: Map<Number, Frozen<Try>> = Map(),
}

pub Progress is Bytes { is_saved = true }

pub fn Progress.new(net: Number) -> Progress { Progress { net } }

pub fn Progress.move_to(edit self, net: Number) { @net = net }

pub fn Progress.try_at(self, net: Number) -> Try? { (try @tries.get(net)).value }

pub fn Progress.set_try(edit self, net: Number, take unfinished: Try?) {
  match take unfinished {
    some(kept) => @tries[net] = Frozen.of(kept)
    none => @tries.swap_remove(net)
  }
}

// Returns whether it's a new best.
pub fn Progress.add_win(edit self, net: Number, score: Score) -> Bool {
  if @bests.get(net) is some(best) and best.taken <= score.taken { return false }
  @bests[net] = score
  true
}

// Whether playing by the rules could have led to this.
pub fn Progress.is_possible(self) -> Bool {
  @bests.all((_, best) => 0 < best.taken <= best.given)
    and @tries.all((net, kept) => is_possible_try(kept.value, @bests.get(net)))
}

fn is_possible_try(kept: Try, best: Score?) -> Bool {
  attempt = Attempt.retrace(kept.start, kept.steps) else return false
  wins = attempt.history.filter(scene => scene.game.ending() == :cleared)
  attempt.is_unfinished() and wins.all(win => {
    best is some(score) and score.taken <= kept.start.ticks_left - win.game.ticks_left
  })
}
