// The steps that page tests share, and how they read the page.
import json
import test_tabs { BrowserTab, css, open_tab }
import ./rules/blend { Method }
import ./rules/companies { small_company }
import ./rules/scenario { Scenario }

pub const cheapest_switch = "Use the cheapest commitment"
pub const adjustment_switch = "Adjust toward hourly prices"

pub const shifts = "Two day shifts and a night shift"

// A month of 100 committed servers is $21,600, and 100 more by day are $18,000.
pub const shifts_bills: List<Text> = ["$13,200.00", "$13,200.00", "$13,200.00"]

// For a file in which A runs 10, 4, 4 and B runs 3, 4, 4, at the small company's prices. Eight
// committed servers make a month's bill $4,656, which is shared 18 : 11.
pub const a_and_b_bills: List<Text> = ["$2,889.93", "$1,766.07"]

// That usage, with something of each kind that a file leaves out.
pub const long_file = "Hour,A,B,Total\n0,10,3,13\n,,,\n1,4,4,8\n2,4,4,8\nTotal,18,11,29"
pub const long_file_message = "Opened 2 divisions and 3 hours. Repeats per bill is 240. Left out 2 columns: “Hour”, “Total”. Left out 1 total row. Left out 1 blank row. An idle hour needs a 0 for each division."

pub fn open_with(company: Scenario) -> BrowserTab {
  tab = open_tab("/")
  tab.store(:local, "scenario", json.encode(company))
  tab
}

pub fn open_small() -> BrowserTab { open_with(small_company()) }

pub fn enter(tab: BrowserTab, field: Str, text: Str) {
  tab.type(field, text)
  tab.press("enter")
}

// Points at a place in an element, by fractions of its width and height.
pub fn point_within(tab: BrowserTab, selector: Str, across: F64, down: F64) {
  box = tab.bounding_box(css(selector))
  tab.point_at(css(selector), box.width * across, box.height * down)
}

pub fn remove_division(tab: BrowserTab, name: Str) {
  tab.click("More for {name}")
  tab.click("Remove")
}

pub fn duplicate_division(tab: BrowserTab, name: Str) {
  tab.click("More for {name}")
  tab.click("Duplicate")
}

// Choosing an example or a file leaves any question unanswered, and opening one answers Replace.
pub fn choose_example(tab: BrowserTab, title: Str) {
  tab.click("Examples")
  tab.click(title)
}

pub fn choose_file(tab: BrowserTab, contents: [u8], name: Str = "usage.csv") {
  tab.add_file(name, "text/csv", contents)
  tab.type(css("input[type=file]"), name)
}

pub fn open_example(tab: BrowserTab, title: Str) {
  choose_example(tab, title)
  tab.click("Replace")
}

pub fn open_file(tab: BrowserTab, contents: [u8]) {
  choose_file(tab, contents)
  tab.click("Replace")
}

pub fn is_asking(tab: BrowserTab) -> Bool { tab.count(css("dialog.confirm")) > 0 }

pub fn messages(tab: BrowserTab) -> List<Text> { tab.texts(css(".toast > span")) }

pub fn bills(tab: BrowserTab) -> List<Text> { tab.texts(css("#bills .bill")) }

pub fn billed_names(tab: BrowserTab) -> List<Text> { tab.texts(css("#bills .name")) }

// What each division's card says that it pays.
pub fn cards(tab: BrowserTab) -> List<Text> { tab.texts(css(".division p strong")) }

// What's written beside each method's slider.
pub fn percents(tab: BrowserTab) -> List<Text> { tab.texts(css(".method b")) }

pub fn weight(tab: BrowserTab, method: Method) -> Int {
  tab.value("Weight of {method.label}").to_int() else panic("a slider holds a number")
}

pub fn readout(tab: BrowserTab) -> Text { tab.texts(css(".readout")).join(" ") }

// The receipt's lines, from the top.
pub data ShownReceipt { labels: List<Text>, amounts: List<Text> }

pub fn receipt(tab: BrowserTab) -> ShownReceipt {
  ShownReceipt { labels: tab.texts(css(".receipt dt")), amounts: tab.texts(css(".receipt dd")) }
}

pub fn ShownReceipt.amount(self, label: Str) -> Text? { @amounts[try @labels.find(label)] }

pub fn provider_bill(tab: BrowserTab) -> Text {
  receipt(tab).amount("Provider's bill") else panic("every receipt has the provider's bill")
}

pub fn downloaded(tab: BrowserTab, item: Str) -> List<Text> {
  tab.click("Download")
  tab.click(item)
  text = tab.downloads().last()?.text() else ""
  text.replace("\u{feff}", "").lines().map(line => "{line}")
}
