// Opens usage from a CSV file, and downloads the usage and the results.
import browser
import icons { Icon }
import uploads
import widgets/menus
import widgets/toasts
import ../rules/csv_files { byte_order_mark }
import ../rules/headings
import ../state
import ./replacing
import ./words

action open_usage(file: File) {
  queue if running

  name = Files.name(file)
  text = await Files.read_text(file) else return refuse(name, "It isn't UTF-8 text.")
  opened = csv_files.read_usage(text) catch problem { return refuse(name, problem.message()) }
  replaced = await replacing.clear_way_for(name) else return
  state.change(it => {
    it.replace_usage(opened.divisions)

    // An example's commitment isn't the analyst's contract.
    if replaced == :example { it.commitment = none }
  })

  found = "{opened.divisions.size.with_noun("division", "divisions")} and {state.current.hours().with_noun("hour", "hours")}"
  summary = "Opened {found}. Repeats per bill is {state.tariff.repeats}."
  var cautions = opened.left_out.sentences()
  if state.current.commitment is some(fixed) {
    cautions.insert(0, "The commitment is still {words.servers(fixed)}.")
  }

  message = ([summary] + cautions).join(" ")
  replacing.announce(message, kind: :success, is_lasting: not cautions.is_empty())
}

fn refuse(name: Str, reason: Str) {
  toasts.show("{name} wasn't opened. {reason}", kind: :error, duration: 20s)
}

fn download(name: Str, text: Str) { Files.download(File([byte_order_mark + text], name)) }

fn download_usage() {
  download("usage.csv", csv_files.write_usage(state.divisions))

  // A reserved name can't be given, but saved work may have one.
  for division in state.divisions {
    if not headings.is_reserved(division.name) { continue }
    toasts.show(
      "“{division.name}” will be left out if this file is opened. Rename it, and download again.",
      kind: :warning,
      duration: 20s,
    )
  }
}

pub view FileButtons() {
  <uploads.FileButton
    class="ghost"
    accept=".csv,.tsv,.txt"
    multiple={false}
    on.files={for file in value { open_usage(file) }}
  >
    <Icon name={icons.folder_open}/>"Open CSV"
  </uploads.FileButton>
  <menus.Menu class="ghost">
    view label() { "Download" <Icon name={icons.chevron_down}/> }
    <menus.MenuItem on.click={download("bills.csv", csv_files.write_bills(state.lines))}>
      "The bills"
    </menus.MenuItem>
    <menus.MenuItem
      on.click={download(
        "groups.csv",
        csv_files.write_breakaways(state.settled.breakaways, state.divisions),
      )}
    >
      "The groups that would leave"
    </menus.MenuItem>
    <menus.MenuItem
      on.click={download("prices.csv", csv_files.write_prices(state.load, state.hourly_prices))}
    >
      "The hourly prices"
    </menus.MenuItem>
    <menus.MenuItem on.click={download_usage()}>"The usage, to edit and open again"</menus.MenuItem>
  </menus.Menu>
}
