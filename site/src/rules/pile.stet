// Topples the sand. No grain is moved one at a time here. The pile only counts how often each
// member of the wedge has toppled, and the picture is worked out from that.
import ./picture { Picture, has_no_full_cell, is_balanced }
import ./toppling {
  comes_to_rest, grains_after, grains_left, is_at_most, is_enough, least_action,
  order_does_not_matter, received, resting_order, resting_order_is_enough, same_picture, tally_of,
}
import ./tray { Tray }
import ./wedge { Member, Wedge, beyond, members_round }

part lemmas/pile

pub type Pile { pub readonly wedge: Wedge, topplings: List<Int> }
  claim @topplings.size == @wedge.members.size and @topplings.get(beyond) == 0
  claim every times in @topplings { times >= 0 }
  claim is_paid_for(@wedge, @topplings)
  // No cell has toppled more often than it would by the plain rule.
  claim is_at_most(unfolded(@wedge, @topplings), final_tally(@wedge.tray))

spec fn final_tally(tray: Tray) -> [Int] { tally_of(tray, resting_order(tray)) }

// How many topplings the plain rule has yet to make.
pub spec fn Pile.work_left(self) -> Int {
  final_tally(@wedge.tray).sum() - unfolded(@wedge, @topplings).sum()
}

// No cell has given away grains that it didn't have.
spec fn is_paid_for(wedge: Wedge, topplings: [Int]) -> Bool {
  require topplings.size == wedge.members.size

  every number in wedge.member_of {
    number == beyond
      or wedge.tray.grid.lattice.neighbor_count * topplings[number]
        <= supply(wedge.members[number], topplings)
  }
}

// The tally for the whole grid, in which each cell does as its member does.
spec fn unfolded(wedge: Wedge, topplings: [Int]) -> [Int] {
  wedge.member_of.map(number => topplings.get(number) else 0)
}

// All the grains that have ever reached the member.
spec fn supply(member: Member, topplings: [Int]) -> Int {
  member.sand + member.neighbors.sum(number => topplings.get(number) else 0)
}

pub fn Pile.new(take wedge: Wedge) -> Pile {
  claim identical(result.wedge, wedge)

  Pile { topplings: List.filled(wedge.members.size, 0), wedge }
}

pub spec fn lists_every_member(wedge: Wedge, numbers: [Size]) -> Bool {
  every number in wedge.member_of { numbers.has(number) }
}

// Visits these members in turn, and topples each until it rests. Returns whether any toppled.
pub fn Pile.sweep(edit self, numbers: [Size]) -> Bool {
  claim identical(@wedge, old @wedge)
  claim 0 <= @work_left() <= (old self).work_left()

  // A sweep of every member gets nearer to rest, so the sweeps come to an end.
  claim if lists_every_member(@wedge, numbers) {
    @work_left() == 0 or @work_left() < (old self).work_left()
  }

  spec before = self
  var has_moved = false
  for at, number in numbers {
    invariant is_at_most(before.topplings, @topplings)
    invariant every done in numbers[..at] {
      if is_full(before, done) { @topplings[done] > before.topplings[done] }
    }

    if number != beyond and @topple(number) { has_moved = true }
  }

  proof work_is_done(before, self)
  has_moved
}

fn Pile.topple(edit self, number: Size) -> Bool {
  proved require number != beyond
  claim identical(@wedge, old @wedge) and is_at_most(old @topplings, @topplings)
  claim if is_full(old self, number) { @topplings[number] > old @topplings[number] }

  grains = grains_received(@wedge.members[number], @topplings)
  times = if @wedge.tray.grid.lattice is :square { grains / 4 } else { grains / 6 }
  if times <= @topplings[number] { return false }

  proof toppling_is_safe(self, number, times)
  @topplings[number] = times
  true
}

fn grains_received(member: Member, topplings: [Int]) -> Int {
  claim result == supply(member, topplings)

  [a, b, c, d, e, f] = member.neighbors
  member.sand
    + topplings[a]
    + topplings[b]
    + topplings[c]
    + topplings[d]
    + topplings[e]
    + topplings[f]
}

// All that the page promises of a picture that it shows.
pub spec fn is_picture_of(tray: Tray, picture: Picture) -> Bool {
  picture.grid == tray.grid
    and picture.is_inside == tray.is_inside
    and picture.poured == tray.poured
    and is_balanced(picture)
    and (every grains in picture.grains { grains >= 0 })
    and picture.is_at_rest == has_no_full_cell(picture)
    // A finished picture is the one that the plain rule gives on the whole grid, in any order.
    and if picture.is_at_rest {
      is_outcome_of(tray, resting_order(tray), picture) and every order: List<Int> {
        if comes_to_rest(tray, order) { is_outcome_of(tray, order, picture) }
      }
    }
}

spec fn is_outcome_of(tray: Tray, order: [Int], picture: Picture) -> Bool {
  picture.grains.size == tray.sand.size
    and every cell in 0..tray.sand.size { picture.grains[cell] == grains_after(tray, order, cell) }
}

pub fn Pile.picture(self) -> Picture {
  spec tray = @wedge.tray
  claim is_picture_of(tray, result)
  claim if @work_left() == 0 { result.is_at_rest }

  tally = @wedge.member_of.map(number => @topplings[number])
  picture = Picture(@wedge.tray, tally)

  prove every cell in 0..tally.size { grains_left(tray, tally, cell) >= 0 } by {
    member_is_supplied_as_its_cell(@wedge, @topplings, cell)
  }

  proof no_work_is_enough(self)

  // A pile never topples too much, and one that's at rest has also toppled enough.
  prove if picture.is_at_rest { is_outcome_of(tray, resting_order(tray), picture) } by {
    prove is_enough(tray, tally)
    same_picture(tray, resting_order(tray), tally)
  }

  prove every order: List<Int> {
    if picture.is_at_rest and comes_to_rest(tray, order) { is_outcome_of(tray, order, picture) }
  } by {
    prove every cell in 0..tally.size {
      grains_after(tray, order, cell) == grains_after(tray, resting_order(tray), cell)
    } by {
      order_does_not_matter(tray, order, resting_order(tray), cell)
    }
  }

  picture
}
