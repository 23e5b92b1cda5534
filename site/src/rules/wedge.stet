// Folds a tray along the symmetries that it has, so that one wedge can topple for all of it.
import ./lattice { Symmetry }
import ./tray { Tray }

// One cell of the wedge, which stands for all of its images. Its neighbors are members too, in
// ascending order.
pub data Member { sand: Int, neighbors: [Size; 6] }

// The first member stands for everything beyond the edge, and never topples. It also fills the two
// spare neighbors on a square lattice.
pub const beyond = 0

pub type Wedge {
  pub readonly tray: Tray,
  pub readonly symmetries: List<Symmetry>,
  pub readonly member_of: List<Size>,
  pub readonly members: List<Member>,
}
  // It's only folded along symmetries that the heaps and the outline truly share.
  claim every symmetry in @symmetries { has_symmetry(@tray, symmetry) }
  claim is_faithful(@tray, @member_of, @members)

// The symmetry carries each cell of the medallion to another with the same sand. So it does with a
// heap that has missed the medallion.
pub spec fn has_symmetry(tray: Tray, symmetry: Symmetry) -> Bool {
  every cell in 0..tray.sand.size {
    if tray.is_inside[cell] or tray.sand[cell] > 0 {
      tray.grid.image(cell, symmetry) is some(image)
        and tray.is_inside[image] == tray.is_inside[cell]
        and tray.sand[image] == tray.sand[cell]
    }
  }
}

// Every cell has the same sand as the member that stands for it, and the same members round it.
pub spec fn is_faithful(tray: Tray, member_of: [Size], members: [Member]) -> Bool {
  member_of.size == tray.sand.size and every cell in 0..member_of.size {
    member_of[cell] < members.size
      and tray.is_inside[cell] == (member_of[cell] != beyond)
      and if tray.is_inside[cell] { describes(members[member_of[cell]], tray, member_of, cell) }
  }
}

pub spec fn describes(member: Member, tray: Tray, member_of: [Size], cell: Int) -> Bool {
  require 0 <= cell < tray.sand.size

  member.sand == tray.sand[cell]
    and is_permutation(member.neighbors, members_round(tray, member_of, cell))
}

pub spec fn members_round(tray: Tray, member_of: [Size], cell: Int) -> [Size] {
  around = tray.grid.neighbors(cell).map(neighbor => member_of.get(neighbor) else beyond)
  if tray.grid.lattice is :square { around + [beyond, beyond] } else { around }
}

pub spec fn is_narrowest(wedge: Wedge) -> Bool {
  every symmetry in wedge.tray.grid.lattice.symmetries() {
    wedge.symmetries.has(symmetry) == has_symmetry(wedge.tray, symmetry)
  }
}

// The narrowest wedge that the tray allows.
pub fn Wedge.narrowest(take tray: Tray) -> Wedge {
  claim identical(result.tray, tray) and is_narrowest(result)

  symmetries = tray.grid.lattice.symmetries().filter(symmetry => is_symmetric(tray, symmetry))
  fold(tray, symmetries)
}

// No folds at all, so that every cell stands for itself.
pub fn Wedge.whole(take tray: Tray) -> Wedge {
  claim identical(result.tray, tray) and result.symmetries.is_empty()

  fold(tray, [])
}

fn is_symmetric(tray: Tray, symmetry: Symmetry) -> Bool {
  claim result == has_symmetry(tray, symmetry)

  for cell, grains in tray.sand {
    if not tray.is_inside[cell] and grains == 0 { continue }
    image = tray.grid.image(cell, symmetry) else return false
    if tray.is_inside[image] != tray.is_inside[cell] or tray.sand[image] != grains { return false }
  }

  true
}

// The geometry only proposes which cells to merge. Each cell is then checked against its member,
// and all that's proved of the toppling rests on that check.
fn fold(take tray: Tray, take symmetries: List<Symmetry>) -> Wedge {
  proved require every symmetry in symmetries { has_symmetry(tray, symmetry) }
  claim identical(result.tray, tray) and result.symmetries == symmetries

  member_of = merge_images(tray, symmetries)
  members = list_members(tray, member_of) else panic("a cell is just like its images")
  Wedge { tray, symmetries, member_of, members }
}

// Gives each cell the number of the first of its images. Those first cells make up the wedge.
fn merge_images(tray: Tray, symmetries: [Symmetry]) -> List<Size> {
  claim result.size == tray.sand.size

  var member_of = List.filled(tray.sand.size, Size(beyond)), count: Size = 0
  for cell, is_inside in tray.is_inside {
    if not is_inside or member_of[cell] != beyond { continue }
    count += 1
    member_of[cell] = count
    for symmetry in symmetries {
      if tray.grid.image(cell, symmetry) is some(image) { member_of[image] = count }
    }
  }

  member_of
}

// Returns none if two cells that were merged could topple differently.
fn list_members(tray: Tray, member_of: [Size]) -> List<Member>? {
  proved require member_of.size == tray.sand.size
  claim if result is some(members) { is_faithful(tray, member_of, members) }

  var members: List<Member> = [Member { sand: 0, neighbors: [beyond; 6] }]
  for cell, number in member_of {
    if tray.is_inside[cell] == (number == beyond) { return none }
    if number == beyond { continue }
    member = member_for(tray, member_of, cell)
    if number == members.size { members.push(member) }
    if members.get(number) != member { return none }
  }

  members
}

fn member_for(tray: Tray, member_of: [Size], cell: Int) -> Member {
  proved require member_of.size == tray.sand.size and 0 <= cell < member_of.size
  claim describes(result, tray, member_of, cell)

  width = tray.grid.width()
  is_square = tray.grid.lattice is :square
  var neighbors = [
    member_of[cell - 1],
    member_of[cell + 1],
    member_of[cell - width],
    member_of[cell + width],
    if is_square { beyond } else { member_of[cell - width + 1] },
    if is_square { beyond } else { member_of[cell + width - 1] },
  ]

  neighbors.sort()
  Member { sand: tray.sand[cell], neighbors }
}
