// Opens usage from a CSV file. What that does to the scenario is in rules/opening.stet.
import browser
import icons { Icon }
import uploads
import widgets/toasts
import ../rules/opening
import ../rules/usage_file
import ../state
import ./replacing

action open_usage(file: File) {
  queue if running

  name = Files.name(file)
  text = await Files.read_text(file) else return refuse(name, "It isn't UTF-8 text.")
  usage = usage_file.read_usage(text) catch problem { return refuse(name, problem.message()) }
  replaced = await replacing.clear_way_for(name) else return
  opened = opening.open(usage, state.current, replaced)
  state.save(opened.scenario)
  replacing.announce(opened.message, kind: :success, is_lasting: opened.has_caution)
}

fn refuse(name: Str, reason: Str) {
  toasts.show("{name} wasn't opened. {reason}", kind: :error, duration: 20s)
}

pub view FileOpener() {
  <uploads.FileButton
    class="ghost"
    accept=".csv,.tsv,.txt"
    multiple={false}
    on.files={for file in value { open_usage(file) }}
  >
    <Icon name={icons.folder_open}/>"Open CSV"
  </uploads.FileButton>
}
