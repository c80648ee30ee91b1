// Downloads the results, and the usage.
import browser
import icons { Icon }
import widgets/menus
import widgets/toasts
import ../rules/headings
import ../rules/result_files
import ../rules/usage_file { byte_order_mark }
import ../state

fn download(name: Str, text: Str) { Files.download(File([byte_order_mark + text], name)) }

fn download_usage() {
  download("usage.csv", usage_file.write_usage(state.divisions))

  // A reserved name can't be given, but saved work may have one.
  for division in state.divisions {
    if not headings.is_reserved(division.name) { continue }
    toasts.show(
      "“{division.name}” will be left out if this file is opened. Rename it, and download again.",
      kind: :warning,
      duration: 20s,
    )
  }
}

pub view DownloadMenu() {
  <menus.Menu class="ghost">
    view label() { "Download" <Icon name={icons.chevron_down}/> }
    <menus.MenuItem on.click={download("bills.csv", result_files.write_bills(state.lines))}>
      "The bills"
    </menus.MenuItem>
    <menus.MenuItem
      on.click={download(
        "groups.csv",
        result_files.write_breakaways(state.settled.breakaways, state.divisions),
      )}
    >
      "The groups that would leave"
    </menus.MenuItem>
    <menus.MenuItem
      on.click={download("prices.csv", result_files.write_prices(state.load, state.hourly_prices))}
    >
      "The hourly prices"
    </menus.MenuItem>
    <menus.MenuItem on.click={download_usage()}>"The usage, to edit and open again"</menus.MenuItem>
  </menus.Menu>
}
