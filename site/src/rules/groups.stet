// Groups of divisions. A division is known by its position, and a group has one bit for each of its
// members, so the groups of n divisions are just the numbers below 2^n.

pub const max_divisions = 8

pub type Position = Int where 0 <= it < max_divisions
pub type DivisionCount = Int where 1 <= it <= max_divisions
pub type Group = Int where 0 <= it < 256

pub fn has(group: Group, division: Position) -> Bool { (group & only(division)) != 0 }

pub fn only(division: Position) -> Group { 1 << division }

// The division joins the group, or leaves it if it's already a member.
pub fn toggled(group: Group, division: Position) -> Group { group ^ only(division) }

pub fn everyone(count: DivisionCount) -> Group { (1 << count) - 1 }

pub fn size(group: Group) -> Int { group.count_ones() }

pub fn members(group: Group) -> List<Position> {
  var found = List<Position>()
  for division in 0..max_divisions {
    if has(group, division) { found.push(division) }
  }

  found
}

pub spec fn amount_if_member(group: Group, amounts: [Int], at: Int) -> Int {
  if 0 <= at < min(amounts.size, max_divisions) and has(group, at) { amounts[at] } else { 0 }
}

pub spec fn sum_over(group: Group, amounts: [Int]) -> Int {
  range_list(0, amounts.size).sum(at => amount_if_member(group, amounts, at))
}

// Adds up the members' amounts, from a list that has one for each division.
pub fn total(group: Group, amounts: [Int]) -> Int {
  require amounts.size <= max_divisions
  claim result == sum_over(group, amounts)

  var sum = 0
  for division, amount in amounts {
    if has(group, division) { sum += amount }
  }

  sum
}

expect members(0b1000_0101) == [0, 2, 7] and size(0b1000_0101) == 3
expect members(everyone(3)) == [0, 1, 2] and everyone(8) == 255
expect toggled(0b101, 1) == 0b111 and toggled(0b101, 2) == 0b001
expect total(0b101, [1, 20, 300]) == 301
