import sim
import ./examples { Example }

test "usage is read with or without a column of times, whatever separates the cells" {
  text = each(
    "Hour,Sales,Labs\n09:00,1,2\n10:00,3,4\n",
    "\u{feff}Sales;Labs\r\n1;2\r\n3;4\r\n;\r\n",
    "\t Sales \tLabs\n0\t 1\t2\n\n1\t3\t4",
  )
  expect read_usage(text).divisions == [
    Division { id: 0, name: "Sales", usage: [1, 3] },
    Division { id: 1, name: "Labs", usage: [2, 4] },
  ]
}

expect read_usage("") fails Problem.no_usage
expect read_usage("Hour\n1") fails Problem.no_divisions
expect read_usage("A,B\n") fails Problem.no_usage
expect read_usage("1,2\n3,4") fails Problem.no_heading
expect read_usage("A,,B\n1,2,3") fails Problem.no_heading
expect read_usage("A,a\n1,2") fails Problem.repeated_name("a")
expect read_usage("A,B,C,D,E,F,G,H,I\n") fails Problem.too_many_divisions
expect read_usage("A,B\n1,2\n3") fails Problem.wrong_width(3)
expect read_usage("\u{feff}\"A\",B\n\n,\n3") fails Problem.wrong_width(4)
expect read_usage("Sales, Total\n0") fails Problem.wrong_width(2)
expect read_usage("A,B\n1,\"2") fails Problem.malformed(2)
expect read_usage("A" + "\n1".repeat(745)) fails Problem.too_many_hours
expect read_usage("A" + "\n1".repeat(744)).divisions[0].usage.size == 744

// Only a time column can mark a total row, and only a first heading can be blank.
expect read_usage("A,Total\n1,Total").divisions[0].usage == [1]
expect read_usage("Day,A\n1,2\nTotal,2") fails Problem.bad_number(3, "Day")
expect read_usage("Date,,A\n1,2,3") fails Problem.no_heading

test "a total row needn't have a cell for each column, but an hour does" {
  expect read_usage(
    "Date,Hour,A\n1,0,5\n{each("Total", ",Total", "Total,,1,234")}"
  ).divisions[0].usage == [5]
  expect read_usage("Date,Hour,A\n1") fails Problem.wrong_width(2)
}

test "punctuation in a name, a time or a total isn't taken for the separator" {
  text = each(
    "Time, UTC;Sales, East\nFri, Jan 1, 2027;5",
    "Sales|Date, UTC|Total, all\n5|Jan 1, 2027|5",
    "Hour (UTC);Sales, East\nTotal, day\nTotal, month\n0;5",
    "Hour;1) Sales\n0;5",
    "Time,Sales | East\nFri | 09:00,5",
    "Hour,\"a;b\nc;d\ne;f\ng;h\"\n0,5",
  )
  expect read_usage(text).divisions.map(division => division.usage) == [[5]]
}

test "a separator in a heading's brackets doesn't replace the divisions" {
  text =
    each("Hour,A,B,Total (peak|off-peak)\n0,10,3,9|4", "Hour,A,B,Date (month;day)\n0,10,3,Jan;1")
  expect contents(read_usage(text).divisions) == [("A", [10]), ("B", [3])]
}

// Split at its commas, this would read as a division called "all".
expect read_usage("Hour (UTC);A;Total, all\n0;x;5,0") fails Problem.bad_number(2, "A")

test "a cell that isn't a number of servers is named" {
  cell = each("", "-1", "2.5", "100001", "many")
  expect read_usage("A,B\n1,2\n3,{cell}") fails Problem.bad_number(3, "B")
}

test "what's written reads back, even with an awkward name" {
  var company = Example.day_and_night.scenario()
  company.rename(0, each("Hour 2", "=SUM(A1)", "R&D, \"West\"", "a;b;c;d;e;f", "東京", "2027"))
  expect read_usage(write_usage(company.divisions)).divisions == company.divisions
}

test "divisions may all be named by numbers, after a heading for the hours" {
  expect read_usage("Hour,4100,4200\n0,1,2").divisions.map(division => division.name)
    == ["4100", "4200"]
}

// These come from the owner's rule, and share nothing with the code that they check.
const time_words: List<Text> = [
  "Hour", "Hours", "Hour of day", "Time", "Date", "Datetime", "Timestamp",
]

const total_words: List<Text> = ["Total", "Grand Total"]

const other_words: List<Text> = [
  "Day", "Time Tracking", "Total Rewards", "Subtotal", "(Total)", "Sales, Total", "Hour [UTC]", "A",
]

const labels: List<Text> = ["", "7", "160000", "-2,5", "#REF!", "Fri, Jan 1, 2027", "Subtotal"]

// One of the words, in any of the ways of writing it that count as the same.
fn spelling_of(words: [Text]) -> Text {
  word = sim.one_of(words)
  cased = sim.one_of([word, word.lower_ascii(), word.upper_ascii()])
  ending = sim.one_of(["", " ", "\u{a0}", " (UTC)", "(", ", all", " (a, b)", " , a (b)"])
  "{sim.one_of(["", " "])}{cased}{ending}"
}

// A spreadsheet, and the usage that it stands for, whatever is added to it.
type Sheet { divisions: List<Division>, columns: List<SheetColumn> }
type SheetColumn { is_time: Bool = false, cells: List<Text> }
type Addition = time_column | total_column | total_row

fn any_sheet() -> Sheet {
  (hours, first_name) = (1 + Sim.below(3), Sim.below(8))
  divisions = List.filled_by(sim.one_of([1, 2, 8]), id => Division {
    id,
    name: other_words[(first_name + id) % 8],
    usage: List.filled_by(hours, hour => sim.one_of([hour, 7, 100_000])),
  })

  columns = divisions.map(it => SheetColumn { cells: [it.name] + it.usage.map(n => "{n}") })
  Sheet { divisions, columns }
}

fn Sheet.height(self) -> Size { @columns[0].cells.size }

fn Sheet.insert_column(edit self, at: Int, heading: Text, is_time: Bool) {
  cells = [heading] + List.filled_by(@height() - 1, _ => sim.one_of(labels))
  @columns.insert(at, SheetColumn { is_time, cells })
}

fn Sheet.add(edit self, addition: Addition) {
  // A blank heading has to stay in first place.
  first = if @columns[0].cells[0].is_blank() { 1 } else { 0 }
  at = first + Sim.below(@columns.size + 1 - first)
  match addition {
    :time_column => @insert_column(at, spelling_of(time_words), is_time: true)
    :total_column => @insert_column(at, spelling_of(total_words), is_time: false)
    :total_row => @insert_total_row()
  }
}

fn Sheet.insert_total_row(edit self) {
  times = List.filled_by(@columns.size, at => at).filter(at => @columns[at].is_time)
  if times.is_empty() { return }
  (row, labeled) = (1 + Sim.below(@height()), sim.one_of(times))
  for edit column in @columns { column.cells.insert(row, sim.one_of(labels)) }
  @columns[labeled].cells[row] = spelling_of(total_words)
}

fn Sheet.added(self) -> LeftOut {
  header = @columns.map(column => "{unicode.trim(column.cells[0])}")
  LeftOut {
    columns: header.filter(heading => not other_words.has(heading)),
    total_rows: @height() - 1 - @divisions[0].usage.size,
  }
}

fn Sheet.text(self, separator: csv.Separator) -> Text {
  // A lone column shows no separator, so a comma in its heading has to be quoted.
  var out = csv.Writer.for_programs(if @columns.size == 1 { ',' } else { separator })
  for row in 0..@height() { out.write_row(@columns.map(column => column.cells[row])) }
  out.take_text()
}

test "adding times and totals to a sheet never changes its usage" (additions: List<Addition>) {
  separator = sim.one_of<csv.Separator>([',', ';', '\t', '|'])
  var sheet = any_sheet()
  if sim.one_of([false, true]) { sheet.insert_column(0, " ", is_time: true) }
  for addition in additions {
    sheet.add(addition)
    expect read_usage(sheet.text(separator))
      == UsageFile { divisions: sheet.divisions, left_out: sheet.added() }
  }
}

// A heading may say in brackets how its cells are written, with a mark that could be a separator.
test "no mark in a left-out column changes a sheet's usage" (_: u8) {
  marks: List<csv.Separator> = [',', ';', '\t', '|']
  (separator, mark) = (sim.one_of(marks), Char(sim.one_of(marks)))
  var sheet = any_sheet()
  heading = "{sim.one_of(time_words + total_words)} (a{mark}b)"
  marked = SheetColumn { cells: [heading] + List.filled(sheet.height() - 1, "9{mark}4") }
  sheet.columns.insert(Sim.below(sheet.columns.size + 1), marked)
  for at in [sheet.columns.size, 0] {
    if Sim.below(3) > 0 {
      sheet.insert_column(at, spelling_of(time_words), is_time: true)
    }
  }

  expect read_usage(sheet.text(separator)).divisions == sheet.divisions
}

type Naming = rename(Text) | rename_like_a_heading | rename_like_a_table | duplicate | add | remove

test "whatever names are given, what's written reads back" (steps: List<Naming>) {
  var company = Example.day_and_night.scenario()
  for step in steps {
    id = sim.one_of(company.divisions).id
    match step {
      :rename(name) => company.rename(id, name) catch _ { continue }
      :rename_like_a_heading => {
        company.rename(id, spelling_of(time_words + total_words + other_words)) catch _ { continue }
      }
      // A name can have line breaks if it came from a file.
      :rename_like_a_table => {
        row = "a{sim.one_of([",", ";", "\t", "|"])}b\n"
        company.rename(id, row.repeat(1 + Sim.below(30))) catch _ { continue }
      }
      :duplicate => company.duplicate(id)
      :add => company.add_division()
      :remove => company.remove(id)
    }

    expect contents(read_usage(write_usage(company.divisions)).divisions)
      == contents(company.divisions)
  }
}

// A file doesn't keep the ids.
fn contents(divisions: [Division]) -> List<(Text, List<Int>)> {
  divisions.map(division => (division.name, division.usage))
}

test "duplicates read back, even those of a saved division that's named like a heading" (_: u8) {
  var company = Example.day_and_night.scenario()
  company.divisions[0].name = unicode.trim(spelling_of(time_words + total_words))
  for _ in 0..2 { company.duplicate(0) }
  company.remove(0)
  expect contents(read_usage(write_usage(company.divisions)).divisions)
    == contents(company.divisions)
}
