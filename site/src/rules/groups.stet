// Groups of divisions. A division is known by its position, and a group has one bit for each of its
// members, so the groups of n divisions are just the numbers below 2^n.

pub const max_divisions = 8

pub type Position = Int where 0 <= it < max_divisions
pub type DivisionCount = Int where 1 <= it <= max_divisions
pub type Group = Int where 0 <= it < 256

// The claims say who belongs to a group by this, and not by the code's shifts and masks.
pub spec fn is_member(group: Int, division: Int) -> Bool {
  place_value = [1, 2, 4, 8, 16, 32, 64, 128].get(division) else return false
  group / place_value % 2 == 1
}

// Whether the group has just the divisions that are marked in `chosen`.
pub spec fn stands_for(group: Int, chosen: [Bool]) -> Bool {
  every at in 0..max_divisions { is_member(group, at) == (at < chosen.size and chosen[at]) }
}

pub fn has(group: Group, division: Position) -> Bool {
  claim result == is_member(group, division)

  (group & only(division)) != 0
}

pub fn only(division: Position) -> Group {
  claim every at in 0..max_divisions { is_member(result, at) == (at == division) }

  1 << division
}

// The division joins the group, or leaves it if it's already a member.
pub fn toggled(group: Group, division: Position) -> Group {
  claim every at in 0..max_divisions {
    is_member(result, at) == (is_member(group, at) != (at == division))
  }

  group ^ only(division)
}

pub fn everyone(count: DivisionCount) -> Group {
  claim every at in 0..max_divisions { is_member(result, at) == (at < count) }

  (1 << count) - 1
}

pub fn size(group: Group) -> Int {
  claim result == range_list(0, max_divisions).count(at => is_member(group, at))

  group.count_ones()
}

pub fn members(group: Group) -> List<Position> {
  claim every at in 0..max_divisions { result.has(at) == is_member(group, at) }
  claim every later in 1..result.size { result[later - 1] < result[later] }

  var found = List<Position>()
  for division in 0..max_divisions {
    if has(group, division) { found.push(division) }
  }

  found
}

pub spec fn number_of(chosen: [Bool]) -> Int {
  if chosen.is_empty() { 0 } else { Int(chosen[0]) + 2 * number_of(chosen[1..]) }
}

// Counting up to `everyone` misses no choice of divisions.
pub proof fn every_choice_has_a_number(chosen: [Bool]) {
  require 1 <= chosen.size <= max_divisions
  claim 0 <= number_of(chosen) <= everyone(chosen.size) and stands_for(number_of(chosen), chosen)
}

// Nor does it meet one twice.
pub proof fn no_choice_has_two_numbers(a: Group, b: Group) {
  require every at in 0..max_divisions { is_member(a, at) == is_member(b, at) }
  claim a == b
}

pub spec fn amount_if_member(group: Group, amounts: [Int], at: Int) -> Int {
  if 0 <= at < amounts.size and is_member(group, at) { amounts[at] } else { 0 }
}

pub spec fn sum_over(group: Group, amounts: [Int]) -> Int {
  range_list(0, amounts.size).sum(at => amount_if_member(group, amounts, at))
}

pub proof fn part_is_at_most_all(group: Group, amounts: [Int]) {
  require every amount in amounts { amount >= 0 }
  claim 0 <= sum_over(group, amounts) <= amounts.sum()
}

pub spec fn sum_of_chosen(chosen: [Bool], amounts: [Int]) -> Int {
  range_list(0, amounts.size)
    .sum(at => if at < chosen.size and chosen[at] { amounts[at] } else { 0 })
}

// Adds up the members' amounts, from a list that has one for each division.
pub fn total(group: Group, amounts: [Int]) -> Int {
  require amounts.size <= max_divisions
  claim result == sum_over(group, amounts)

  var sum = 0
  for division, amount in amounts {
    if has(group, division) { sum += amount }
  }

  sum
}

expect members(0b1000_0101) == [0, 2, 7] and size(0b1000_0101) == 3
expect members(everyone(3)) == [0, 1, 2] and everyone(8) == 255
expect toggled(0b101, 1) == 0b111 and toggled(0b101, 2) == 0b001
expect total(0b101, [1, 20, 300]) == 301
