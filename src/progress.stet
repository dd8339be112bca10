// What the game keeps of each net, once the player has left it.
import ./catalog { Number }

// The time in which a net was cleared. It has that net's par and the time given beside it, since
// making a net takes too long to do for every one that has been cleared.
pub data Score { taken: Size, par: Size, given: Size }

// Three for matching par, and two for using at most half of the time that's allowed over it.
pub fn Score.stars(self) -> Size {
  if @taken <= @par { return 3 }
  if 2 * @taken <= @par + @given { 2 } else { 1 }
}

pub type Progress { pub readonly bests: Map<Number, Score> = Map() }

pub fn Progress.new() -> Progress { Progress {} }

// Returns whether it's a new best.
pub fn Progress.add_win(edit self, net: Number, score: Score) -> Bool {
  if @bests.get(net) is some(best) and best.taken <= score.taken { return false }
  @bests[net] = score
  true
}
