// The steps that page tests share, and how they read the page.
import json
import test_tabs { BrowserTab, css, open_tab }
import ./rules/companies { small_company }
import ./rules/scenario { Scenario }

pub fn open_with(company: Scenario) -> BrowserTab {
  tab = open_tab("/")
  tab.store(:local, "scenario", json.encode(company))
  tab
}

pub fn open_small() -> BrowserTab { open_with(small_company()) }

pub fn bills(tab: BrowserTab) -> List<Text> { tab.texts(css("#bills .bill")) }

pub fn provider_bill(tab: BrowserTab) -> Text { tab.texts(css(".receipt .total dd")).join(" ") }

pub fn choose_example(tab: BrowserTab, title: Str) {
  tab.click("Examples")
  tab.click(title)
}

pub fn choose_file(tab: BrowserTab, contents: [u8], name: Str = "usage.csv") {
  tab.add_file(name, "text/csv", contents)
  tab.type(css("input[type=file]"), name)
}

pub fn downloaded(tab: BrowserTab, item: Str) -> List<Text> {
  tab.click("Download")
  tab.click(item)
  text = tab.downloads().last()?.text() else ""
  text.replace("\u{feff}", "").lines().map(line => "{line}")
}

pub fn enter(tab: BrowserTab, field: Str, text: Str) {
  tab.type(field, text)
  tab.press("enter")
}

// Points at a place in an element, by fractions of its width and height.
pub fn point_within(tab: BrowserTab, selector: Str, across: F64, down: F64) {
  box = tab.bounding_box(css(selector))
  tab.point_at(css(selector), box.width * across, box.height * down)
}
