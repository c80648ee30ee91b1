import test_tabs { css }
import ../helpers { enter, open_small }

with test_tabs

test "each division's discount is the average of what it brings at each turn" {
  tab = open_small()
  expect tab.texts(css(".contributions p > *"))
    == ["26.7%", "off, or $80.00", "40.0%", "off, or $80.00", "40.0%", "off, or $80.00"]

  // Night adds all of its $200 if it's first, $40 after Day or $200 after Core, and $40 if it's
  // last.
  for turn, (description, height) in [("1st: 0.0%", 0), ("2nd: 40.0%", 50), ("3rd: 80.0%", 100)] {
    bar = ".ink-0 .turns > :nth-child({turn + 1})"
    expect tab.name_of(css(bar)) == "Joining {description} off"
    expect tab.attribute(css("{bar} i"), "style") == "height: {height}%;"
  }

  expect tab.attribute(css(".ink-0 .mean"), "style") == "bottom: 50%;"
}

test "the keyboard can read what a division brings at each turn" {
  tab = open_small()

  // In this window, the first Tab has to scroll the page.
  tab.resize(900, 400)
  tab.focus("Include Core")
  expect tab.bounding_box(css("#earned .ink-5 .turns")).y > 400.0
  tab.press("tab")
  expect tab.texts(css(".figures > *")) == ["1st: 0.0% off", "2nd: 26.7% off", "3rd: 53.3% off"]
  tab.press("tab")
  expect tab.texts(css(".figures > *")) == ["1st: 0.0% off", "2nd: 40.0% off", "3rd: 80.0% off"]
}

test "the methods are set side by side, and the blend against the Shapley value" {
  tab = open_small()
  expect tab.texts(css("#earned td")) == [
    "Day", "$197.14", "$230.00", "$220.00", "$22.86 less",
    "Night", "$131.43", "$153.33", "$120.00", "$11.43 more",
    "Core", "$131.43", "$76.67", "$120.00", "$11.43 more",
  ]
  expect tab.attribute(css("#earned tr:last-child .loss i"), "style") == "width: 25%;"
  tab.type("Weight of Shapley value", "100")
  expect tab.texts(css("#earned td"))[..5] == ["Day", "$197.14", "$230.00", "$220.00", "The same"]
}

test "the page explains where the cost of a poor commitment goes" {
  tab = open_small()
  expect tab.count(css("#earned > p")) == 0
  enter(tab, "Commitment", "35")
  expect tab.has_text(css("#earned > p"), "This one costs $10.00 more")
}
