import test_tabs
import ../helpers { bills, choose_example, choose_file, open_small, small_bills }

with test_tabs

const shifts = "Two day shifts and a night shift"
const long_file = "Hour,A,B,Total\n0,10,3,13\n,,,\n1,4,4,8\n2,4,4,8\nTotal,18,11,29"

test "a look at an example or a file doesn't cost the work" {
  tab = open_small()
  if each(true, false) { choose_example(tab, shifts) } else { choose_file(tab, long_file) }
  tab.reload()
  expect bills(tab) == small_bills
}
