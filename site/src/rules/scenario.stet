// Everything that the analyst enters. The rest of the page is worked out from one of these.
import json { Json }
import unicode
import ./blend { Blend }
import ./groups { Group, Position, max_divisions }
import ./headings
import ./market { Usage }
import ./sales_tax { TaxRate }
import ./tariff { Commitment, Tariff, max_hours, max_servers }

pub type Servers = Int where 0 <= it <= max_servers, "must be from 0 to 100,000"

// The id also picks the division's color, so that it keeps it when another is removed.
pub data Division { key id: Position, name: Text, usage: List<Int> }
  where every servers in usage { 0 <= servers <= max_servers }

pub Division is Json

// With no commitment of its own, a scenario uses whichever is cheapest for the company. If it
// `is_adjusted`, its bills are moved from the blend toward hourly prices.
pub data Scenario {
  divisions: List<Division>,
  tariff: Tariff,
  commitment: Commitment?,
  blend: Blend,
  is_adjusted: Bool = false,
  tax_rate: TaxRate = 0,
} where is_company(divisions)

pub Scenario is Json

fn is_company(divisions: [Division]) -> Bool {
  first = divisions.first() else return false
  divisions.size <= max_divisions
    and 1 <= first.usage.size <= max_hours
    and divisions.all(division => division.usage.size == first.usage.size)
    and divisions.all(division => divisions.count(other => other.id == division.id) == 1)
}

pub table NameProblem | message: Str {
  blank               | "A division needs a name."
  taken               | "Another division has that name."
  reserved            | "That name is a time or total heading, which is left out of a CSV file."
}

pub fn Scenario.hours(self) -> Size { @divisions[0].usage.size }

pub fn Scenario.usage(self) -> Usage {
  claim result.rows.size == @divisions.size
  claim every at, division in @divisions { result.rows[at] == division.usage }

  Usage { hours: @hours(), rows: @divisions.map(division => division.usage) }
}

pub fn Scenario.is_full(self) -> Bool { @divisions.size == max_divisions }

// The methods that take an id do nothing if that division has gone, as it may have in another tab.
fn Scenario.position_of(self, id: Position) -> Size? {
  @divisions.find_where(division => division.id == id)
}

pub fn Scenario.group_of(self, ids: [Position]) -> Group {
  ids.filter_map(id => @position_of(id)).sum(position => Int(groups.only(position)))
}

pub fn is_same_name(a: Str, b: Str) -> Bool { unicode.name_key(a) == unicode.name_key(b) }

// Adds a number to the name if it's taken.
fn Scenario.free_name(self, wanted: Str) -> Text {
  var name = "{wanted}", number = 1
  while @divisions.any(division => is_same_name(division.name, name)) {
    number += 1
    name = "{wanted} {number}"

    // Saved work may have a name such as "Hour (UTC)", which stays reserved whatever follows it.
    if headings.is_reserved(name) { name = "Copy {number} of {wanted}" }
  }

  name
}

fn Scenario.free_id(self) -> Position? {
  for id in 0..max_divisions {
    if @position_of(id) is none { return id }
  }

  none
}

// allow(slow-guard): There are at most eight divisions to check.
pub fn Scenario.add_division(edit self) {
  id = @free_id() else return
  added = Division { id, name: @free_name("New division"), usage: List.filled(@hours(), 0) }
  @divisions.push(added)
}

// allow(slow-guard): There are at most eight divisions to check.
pub fn Scenario.duplicate(edit self, original: Position) {
  at = @position_of(original) else return
  id = @free_id() else return
  twin = Division { ..@divisions[at], id, name: @free_name(@divisions[at].name) }
  @divisions.insert(at + 1, twin)
}

// The last division stays, since someone has to pay the bill.
// allow(slow-guard): There are at most eight divisions to check.
pub fn Scenario.remove(edit self, id: Position) {
  if @divisions.size > 1 { @divisions.retain(division => division.id != id) }
}

// allow(slow-guard): There are at most eight divisions to check.
pub fn Scenario.rename(edit self, id: Position, typed: Str) {
  at = @position_of(id) else return
  name = unicode.trim(typed)
  if name.is_empty() { fail NameProblem.blank }
  if headings.is_reserved(name) { fail NameProblem.reserved }
  if @divisions.any(other => other.id != id and is_same_name(other.name, name)) {
    fail NameProblem.taken
  }

  @divisions[at].name = name
}

pub data Reading { hour: Size, servers: Servers }

// Sets the usage along a straight line between two readings, so that a quick stroke leaves no gaps.
pub fn Scenario.draw(edit self, id: Position, from: Reading, to: Reading) {
  at = @position_of(id) else return
  for hour in min(from.hour, to.hour)..min(max(from.hour, to.hour) + 1, @hours()) {
    @divisions[at].usage[hour] = servers_between(from, to, hour)
  }
}

fn servers_between(from: Reading, to: Reading, hour: Int) -> Int {
  if from.hour == to.hour { return to.servers }
  from.servers + (to.servers - from.servers) * (hour - from.hour) / (to.hour - from.hour)
}
