// How far the kiln has got, and what the page may say about the design as it now stands.
import ./design { Design }
import ./kiln { Growth, Job }
import ./picture { Picture }

// A second firing of a design, the long way, and the first one, which it ought to match.
data Retrial { seed: u32, first: Growth }

// What a retrial found. Only this module can make one, so the page can't report a match of its own.
pub type Verdict { differences: Int, cell_count: Int }

pub fn Verdict.is_identical(self) -> Bool { @differences == 0 }

pub fn Verdict.in_words(self) -> Text {
  if @is_identical() {
    return "Identical: all {@cell_count.with_commas()} cells came out the same."
  }

  "{@differences.with_noun("cell", "cells")} came out differently."
}

pub type Progress {
  pub readonly latest: Growth? = none,
  is_firing: Bool = true,
  retrial: Retrial? = none,
}
  claim @is_firing or @latest is some(growth) and growth.picture.is_at_rest
  claim if @retrial is some(trial) {
    trial.first.job.method is :wedge and trial.first.picture.is_at_rest
  }

pub fn Progress.new() -> Progress { Progress {} }

// What the kiln should be firing.
pub fn Progress.wanted(self, design: Design) -> Job {
  claim result.design == design
  claim if @retrial is none { result.method is :wedge }

  match @retrial {
    some(trial) if trial.first.job.design == design => Job { design, method: :shuffled(trial.seed) }
    else => Job { design, method: :wedge }
  }
}

// The kiln has been given a job, and has no picture of it yet.
pub fn Progress.begin(edit self, job: Job) {
  claim every design: Design { not @is_finished(design) }

  @is_firing = true
  if job.method is :wedge { @retrial = none }
}

pub fn Progress.record(edit self, take growth: Growth) {
  claim @latest == growth
  claim every design: Design {
    @is_finished(design) == (growth.picture.is_at_rest and growth.job == (old self).wanted(design))
  }

  @is_firing = not growth.picture.is_at_rest
  @latest = growth
}

// Whether the latest picture is this design's, and at rest.
pub fn Progress.is_finished(self, design: Design) -> Bool {
  claim if result {
    @latest is some(growth) and growth.job.design == design and growth.picture.is_at_rest
  }

  not @is_firing and @latest is some(growth) and growth.job == @wanted(design)
}

// The picture to chart or to save.
pub fn Progress.finished_picture(self, design: Design) -> Picture? {
  claim (result is not none) == @is_finished(design)
  claim if result is some(picture) { @latest?.picture == picture }

  if @is_finished(design) { @latest?.picture } else { none }
}

// Asks for a finished design to be toppled again. Each retrial is compared with the wedge's
// picture.
pub fn Progress.retry(edit self, design: Design, seed: u32) {
  claim if (old self).is_finished(design) {
    @wanted(design).method == :shuffled(seed)
  } else {
    identical(self, old self)
  }

  if not @is_finished(design) { return }
  latest = @latest else return
  if latest.job.method is :wedge {
    @retrial = Retrial { seed, first: latest }
  } else if edit @retrial is some(trial) {
    trial.seed = seed
  }
}

// Once a retrial has finished, how many cells came out differently.
pub fn Progress.verdict(self, design: Design) -> Verdict? {
  claim (result is not none) == (@is_finished(design) and @wanted(design).method is not :wedge)
  claim if result is some(found) {
    @retrial is some(trial)
      and trial.first.job == Job { design, method: :wedge }
      and @latest is some(second)
      and second.job == Job { design, method: :shuffled(trial.seed) }
      and found.differences == second.picture.differences_from(trial.first.picture)
  }

  (trial, second) = (try @retrial, try @latest)
  if not @is_finished(design) or second.job.method is :wedge { return none }
  differences = second.picture.differences_from(trial.first.picture)
  Verdict { differences, cell_count: second.picture.cell_count() }
}
