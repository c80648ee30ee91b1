// Reads and writes usage as CSV, with a column for each division and a row for each hour.
import csv
import unicode
import ./groups { max_divisions }
import ./headings
import ./scenario { Division, Servers }
import ./tariff { max_hours }

// Without this mark, Excel misreads names that aren't ASCII.
pub const byte_order_mark = "\u{feff}"

pub type Problem =
  | no_usage
  | no_heading
  | no_divisions
  | only_total_rows
  | too_many_divisions
  | too_many_hours
  | repeated_name(Text)
  | malformed(line: Int)
  | wrong_width(line: Int)
  | bad_number(line: Int, name: Text)

pub fn Problem.message(self) -> Text {
  match self {
    :no_usage => "It needs a row of division names, and then a row for each hour."
    :no_heading => "Its first row has to have a name for each division."
    :no_divisions => "It has only time and total columns, and no divisions."
    :only_total_rows => "It has only total rows, and no hours."
    :too_many_divisions => "It has more than {max_divisions} divisions."
    :too_many_hours => "It has more than {max_hours} hours, which is 31 days."
    :repeated_name(name) => "Two of its columns are called “{name}”."
    :malformed(line) => "Line {line} isn't valid CSV."
    :wrong_width(line) => "Line {line} doesn't have one cell for each column."
    :bad_number(line, name) => "On line {line}, “{name}” needs a whole number from 0 to 100000."
  }
}

// The columns are given by their headings, in the file's order.
pub data LeftOut { columns: List<Text>, total_rows: Int, blank_rows: Int = 0 }
pub data UsageFile { divisions: List<Division>, left_out: LeftOut }

pub fn read_usage(text: Str) -> UsageFile {
  // In a file of one column, a blank line is an empty cell, so those are counted too.
  var reader =
    csv.reader_with_blank_lines(text.strip_prefix(byte_order_mark) else text, separator_of(text))
  header = next_filled_row(edit reader) else fail Problem.no_usage

  // A row of numbers is far likelier to be the first hour than a row of names.
  if header.all(heading => heading.to_int() is not none) { fail Problem.no_heading }
  (time_columns, division_columns) = (columns_for(:time, header), columns_for(:other, header))
  var divisions = divisions_named(division_columns.map(column => header[column]))
  var left_out = LeftOut { columns: [], total_rows: 0 }
  while next_row(edit reader) is some(cells) {
    if is_blank_row(cells) {
      left_out.blank_rows += 1
      continue
    }

    if is_total_row(cells, time_columns) {
      left_out.total_rows += 1
      continue
    }

    if cells.size != header.size { fail Problem.wrong_width(reader.line) }
    if divisions[0].usage.size == max_hours { fail Problem.too_many_hours }
    for at, column in division_columns {
      servers =
        read_servers(cells[column]) else fail Problem.bad_number(reader.line, header[column])
      divisions[at].usage.push(servers)
    }
  }

  if divisions[0].usage.is_empty() {
    fail if left_out.total_rows > 0 { Problem.only_total_rows } else { Problem.no_usage }
  }

  for column, heading in header {
    if not division_columns.has(column) { left_out.columns.push(heading) }
  }

  UsageFile { divisions, left_out }
}

fn columns_for(wanted: headings.Meaning, header: [Text]) -> List<Size> {
  var columns = List<Size>()
  for column, heading in header {
    meaning = if column == 0 and heading.is_empty() { :time } else { headings.meaning(heading) }
    if meaning == wanted { columns.push(column) }
  }

  columns
}

// A total row is left out whatever else it holds, so it may even be short of cells.
fn is_total_row(cells: [Text], time_columns: [Size]) -> Bool {
  time_columns.any(column => column < cells.size and headings.meaning(cells[column]) == :total)
}

// The comma is last, since it's the likeliest to be part of a name, a date or a total.
const separators: List<csv.Separator> = ['\t', ';', '|', ',']

// If several fit, one that leaves the headings' brackets whole comes first. The library's guess can
// be misled by names and by what's left out, so it's the last resort.
fn separator_of(text: Str) -> csv.Separator {
  fitting = separators.filter(separator => splits_first_hour(text, separator) catch _ { false })
  fitting.first_where(separator => not cuts_brackets(text, separator))
    else fitting.first()
    else csv.guess_separator(text)
}

// True if some heading would close a bracket that it hasn't opened.
fn cuts_brackets(text: Str, separator: csv.Separator) -> Bool {
  var reader = csv.reader(text, separator)
  header = next_filled_row(edit reader) else return false
  header.any(heading => heading.cut('(').0.has(')'))
}

// True if the first hour has a cell for each heading, with no other separator left in its usage.
fn splits_first_hour(text: Str, separator: csv.Separator) -> Bool {
  var reader = csv.reader(text, separator)
  header = next_filled_row(edit reader) else return false
  time_columns = columns_for(:time, header)
  while next_filled_row(edit reader) is some(cells) {
    if is_total_row(cells, time_columns) { continue }
    if cells.size == 1 or cells.size != header.size { return false }
    usage = columns_for(:other, header).map(column => cells[column]).join("")
    return not separators.any(other => usage.has(other))
  }

  false
}

// Returns the trimmed cells of the next row.
fn next_row(edit reader: csv.Reader) -> List<Text>? {
  has_row = reader.next() catch error { fail Problem.malformed(error.line) }
  if not has_row { return none }
  reader.row.map(cell => "{unicode.trim(csv.unescape_formula(cell))}")
}

fn next_filled_row(edit reader: csv.Reader) -> List<Text>? {
  while next_row(edit reader) is some(cells) {
    if not is_blank_row(cells) { return cells }
  }

  none
}

fn is_blank_row(cells: [Text]) -> Bool { cells.all(cell => cell.is_empty()) }

fn divisions_named(names: [Text]) -> List<Division> {
  if names.is_empty() { fail Problem.no_divisions }
  if names.size > max_divisions { fail Problem.too_many_divisions }
  if names.has("") { fail Problem.no_heading }
  for at, name in names {
    if names[..at].any(other => scenario.is_same_name(other, name)) {
      fail Problem.repeated_name(name)
    }
  }

  List.filled_by(names.size, id => Division { id, name: names[id], usage: [] })
}

fn read_servers(cell: Str) -> Servers? { Servers.of(try cell.to_int()) }

pub fn write_usage(divisions: [Division]) -> Text {
  var out = csv.Writer.for_people(',')
  out.write_cell("Hour")
  for division in divisions { out.write_cell(division.name) }
  for hour in 0..divisions[0].usage.size {
    out.write_row(["{hour}"] + divisions.map(division => "{division.usage[hour]}"))
  }

  out.take_text()
}
