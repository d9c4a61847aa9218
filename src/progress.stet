// The challenge that the painter is trying, and those that she has met.
import ./challenge { Challenge }
import ./wall { Wall }

pub type Progress {
  pub readonly chosen: Challenge? = none,
  pub readonly won: Set<Challenge> = Set(),
}

pub fn Progress.new() -> Progress { Progress {} }

pub fn Progress.choose(edit self, challenge: Challenge?, wall: Wall) {
  @chosen = challenge
  @judge(wall)
}

pub fn Progress.judge(edit self, wall: Wall) {
  if @chosen is some(current) and current.is_met(wall) { @won.add(current) }
}
