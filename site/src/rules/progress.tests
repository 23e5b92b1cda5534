import ./design { Heap }
import ./kiln { Kiln }

type Choice = small | large

// Something that the person or the worker does.
type Step = choose(Choice) | retry | begin | grow_a_little | grow_to_rest
type Steps = List<Step> where it.size <= 20

fn design_for(choice: Choice) -> Design {
  heaps = [Heap { x: 1, y: 0, grains: if choice is :small { 60 } else { 61 } }]
  Design { lattice: :square, outline: :diamond, radius: 5, depth: 2, heaps }
}

fn fire_to_rest(edit progress: Progress, design: Design) {
  job = progress.wanted(design)
  progress.begin(job)
  var kiln = Kiln(job.design, job.method)
  progress.record(kiln.grow(1_000_000))
}

test "a finished picture is the design's, however changes and firings overlap" (steps: Steps) {
  var progress = Progress(), design = design_for(:small)
  var kiln = Kiln(design, :wedge)
  for seed, step in steps {
    match step {
      :choose(choice) => design = design_for(choice)
      :retry => progress.retry(design, u32(seed))
      :begin => {
        job = progress.wanted(design)
        progress.begin(job)
        kiln = Kiln(job.design, job.method)
      }
      :grow_a_little => progress.record(kiln.grow(1))
      :grow_to_rest => progress.record(kiln.grow(1_000_000))
    }

    if progress.finished_picture(design) is some(picture) {
      var fresh = Kiln(design, :wedge)
      expect picture == fresh.fire(1_000_000)
    }

    expect progress.verdict(design)?.differences is none | some(0)
  }

  fire_to_rest(edit progress, design)
  expect progress.is_finished(design)
}

// Real firings never differ, so this spoils the first one.
test "a retrial counts the cells that differ from the wedge's picture, each time" {
  design = design_for(:small)
  var progress = Progress(), kiln = Kiln(design, :wedge)
  var spoiled = kiln.grow(1_000_000)
  for cell in [100, 101, 102] { spoiled.picture.grains[cell] += 1 }
  progress.record(spoiled)
  expect progress.verdict(design) is none

  for seed in [u32(7), 8] {
    progress.retry(design, seed)
    expect progress.wanted(design).method == :shuffled(seed)
    expect progress.verdict(design) is none
    fire_to_rest(edit progress, design)
    expect progress.verdict(design)?.in_words() == "3 cells came out differently."
  }

  expect progress.verdict(design_for(:large)) is none
}

expect Verdict { differences: 1, cell_count: 121 }.in_words() == "1 cell came out differently."
