// Opens usage from a CSV file.
import browser
import icons { Icon }
import uploads
import widgets/toasts
import ../rules/usage_file
import ../state
import ./replacing
import ./words

action open_usage(file: File) {
  queue if running

  name = Files.name(file)
  text = await Files.read_text(file) else return refuse(name, "It isn't UTF-8 text.")
  opened = usage_file.read_usage(text) catch problem { return refuse(name, problem.message()) }
  replaced = await replacing.clear_way_for(name) else return
  state.change(it => {
    it.replace_usage(opened.divisions)

    // An example's commitment isn't the analyst's contract.
    if replaced == :example { it.commitment = none }
  })

  found = "{opened.divisions.size.with_noun("division", "divisions")} and {state.current.hours().with_noun("hour", "hours")}"
  summary = "Opened {found}. Repeats per bill is {state.tariff.repeats}."
  var cautions = opened.left_out.sentences()
  if state.current.commitment is some(fixed) {
    cautions.insert(0, "The commitment is still {words.servers(fixed)}.")
  }

  message = ([summary] + cautions).join(" ")
  replacing.announce(message, kind: :success, is_lasting: not cautions.is_empty())
}

fn refuse(name: Str, reason: Str) {
  toasts.show("{name} wasn't opened. {reason}", kind: :error, duration: 20s)
}

pub view FileOpener() {
  <uploads.FileButton
    class="ghost"
    accept=".csv,.tsv,.txt"
    multiple={false}
    on.files={for file in value { open_usage(file) }}
  >
    <Icon name={icons.folder_open}/>"Open CSV"
  </uploads.FileButton>
}
