// Grows the design in a worker, and keeps the latest picture of it.
import worker
import ./rules/design { Design }
import ./rules/kiln { Folding, Kiln, Method }
import ./rules/picture { Picture }
import ./studio

// A firing starts slowly, so that it can be watched, and gets a quarter faster at each frame.
const first_visits = 100_000
const most_visits = 12_000_000

data Job { design: Design, method: Method }

// The picture is kept with the design that it's of, which may have been changed since.
pub data Growth { design: Design, folding: Folding, picture: Picture }

// A second firing of a design, the long way, and the picture that it ought to give.
data Retrial { job: Job, expected: Picture }

pub var growth: Growth? = none
pub var has_failed = false
var retrial: Retrial? = none
var finished_job: Job? = none

live wanted = match @retrial {
  some(trial) if trial.job.design == studio.layout => trial.job
  else => Job { design: studio.layout, method: :wedge }
}

// Whether the picture is the finished one for the design as it is now.
pub live is_finished = @finished_job == @wanted
live is_retrial = @wanted.method is not :wedge

// Once a retrial has finished, the number of cells that came out differently.
pub live differences: Int? = if @is_finished and @is_retrial and @retrial is some(trial) {
  @growth.map(latest => latest.picture.differences_from(trial.expected))
} else {
  none
}

pub fn fire_the_long_way() {
  latest = @growth else return
  if not @is_finished { return }
  job = Job { design: latest.design, method: :shuffled(u32(Random.below(1 << 32))) }
  @retrial = Retrial { job, expected: latest.picture }
}

// One worker lasts as long as the page, since starting another at each change would slow a drag.
task grow {
  var job = @wanted
  var oven = await worker.keep(() => Kiln(job.design, job.method)) else {
    @has_failed = true
    return
  }

  loop {
    await fire_until_changed(edit oven, job)
    job = @wanted
    @finished_job = none
    if job.method is :wedge { @retrial = none }
    await oven.run((edit it) => it = Kiln(job.design, job.method))
  }
}

fn fire_until_changed(edit oven: worker.Kept<Kiln>, job: Job) {
  var visits = starting_visits()
  folding = await oven.run(it => it.folding())
  loop {
    latest = await oven.run((edit it) => it.fire(visits))
    @growth = Growth { design: job.design, folding, picture: latest }
    if latest.is_at_rest { break }

    _ = await Window.next_frame()
    if job != @wanted { return }
    visits = min(visits + visits / 4, most_visits)
  }

  @finished_job = job
  await until job != @wanted
}

// Someone who's dragging wants to see the result, and not the growing.
fn starting_visits() -> Int {
  is_hurried = studio.is_adjusting or Window.matches_media("(prefers-reduced-motion: reduce)")
  if is_hurried { most_visits } else { first_visits }
}
