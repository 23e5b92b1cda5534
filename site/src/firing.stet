// Grows the design in a worker, and keeps the latest picture of it.
import worker
import ./rules/kiln { Folding, Growth, Job, Kiln }
import ./rules/progress { Progress }
import ./studio

// A firing starts slowly, so that it can be watched, and gets a quarter faster at each frame.
const first_visits = 100_000
const most_visits = 12_000_000

var progress = Progress()
pub var folding: Folding? = none
pub var has_failed = false

// The latest picture, which may be of a design that has been changed since.
pub live growth = @progress.latest

// These are about the design as it is now.
live wanted = @progress.wanted(studio.design)
pub live is_finished = @progress.is_finished(studio.design)
pub live finished_picture = @progress.finished_picture(studio.design)
pub live verdict = @progress.verdict(studio.design)

tested claim if @is_finished or @finished_picture is not none {
  @growth is some(shown) and shown.job.design == studio.design and shown.picture.is_at_rest
}

pub fn fire_the_long_way() {
  claim before Progress.retry(_, _, seed) { last Random.below returned Int(seed) }

  @progress.retry(studio.design, u32(Random.below(1 << 32)))
}

// One worker lasts as long as the page, since starting another at each change would slow a drag.
task grow {
  var job = @wanted
  var kiln = await worker.keep(() => Kiln(job.design, job.method)) else {
    @has_failed = true
    return
  }

  loop {
    await fire_until_changed(edit kiln, job)
    job = @wanted
    @progress.begin(job)
    await kiln.run((edit it) => it = Kiln(job.design, job.method))
  }
}

fn fire_until_changed(edit kiln: worker.Kept<Kiln>, job: Job) {
  // No proof sees into the worker, but what it sends is recorded unchanged.
  claim before Progress.record(_, recorded) { last worker.Kept<Kiln>.run<Growth> returned recorded }

  var visits = starting_visits()
  folds = await kiln.run(it => it.folding())
  loop {
    latest = await kiln.run((edit it) => it.grow(visits))
    @progress.record(latest)
    @folding = folds
    if latest.picture.is_at_rest { break }

    _ = await Window.next_frame()
    if job != @wanted { return }
    visits = min(visits + visits / 4, most_visits)
  }

  await until job != @wanted
}

// Someone who's dragging wants to see the result, and not the growing.
fn starting_visits() -> Int {
  is_hurried = studio.is_adjusting or Window.matches_media("(prefers-reduced-motion: reduce)")
  if is_hurried { most_visits } else { first_visits }
}
