// What opening a file of usage does to the scenario, and what the analyst is told of that.
import ./scenario { Scenario }
import ./tariff { max_repeats }
import ./usage_file { LeftOut, UsageFile }
import ./words

const hours_in_a_month = 30 * 24

// What the file takes the place of.
pub type Replaced = example | work

// A message with a caution has to stay until it's dismissed.
pub data Opened { scenario: Scenario, message: Text, has_caution: Bool }

pub fn open(file: UsageFile, before: Scenario, replaced: Replaced) -> Opened {
  var after = Scenario { ..before, divisions: file.divisions }

  // The old repeats would be wrong for a different number of hours, so they're fitted to a month.
  if after.hours() != before.hours() {
    after.tariff.repeats = (hours_in_a_month / after.hours()).clamp(1, max_repeats)
  }

  // An example's commitment isn't the analyst's contract.
  if replaced == :example { after.commitment = none }

  warned = cautions(after, file.left_out)
  message = ([summary(after)] + warned).join(" ")
  Opened { scenario: after, message, has_caution: not warned.is_empty() }
}

fn summary(opened: Scenario) -> Text {
  divisions = opened.divisions.size.with_noun("division", "divisions")
  hours = opened.hours().with_noun("hour", "hours")
  "Opened {divisions} and {hours}. Repeats per bill is {opened.tariff.repeats}."
}

fn cautions(opened: Scenario, left_out: LeftOut) -> List<Text> {
  var sentences = List<Text>()
  if opened.commitment is some(fixed) {
    sentences.push("The commitment is still {words.servers(fixed)}.")
  }

  if not left_out.columns.is_empty() {
    names = left_out.columns.map(name => if name.is_empty() {
      "the unnamed first one"
    } else {
      "“{name}”"
    })

    sentences.push("Left out {names.size.with_noun("column", "columns")}: {names.join(", ")}.")
  }

  if left_out.total_rows > 0 {
    sentences.push("Left out {left_out.total_rows.with_noun("total row", "total rows")}.")
  }

  if left_out.blank_rows > 0 {
    sentences.push("Left out {left_out.blank_rows.with_noun("blank row", "blank rows")}.")
    sentences.push("An idle hour needs a 0 for each division.")
  }

  sentences
}
