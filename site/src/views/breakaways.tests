import test_tabs { css }
import ../helpers { cheapest_switch, enter, open_small, open_with }
import ../rules/companies { doubling_company, names_running }
import ../rules/examples { Example }
import ../rules/scenario { Scenario }

with test_tabs

test "a group is reported until the blend stops overcharging it" {
  tab = open_small()
  expect tab.texts(css("#breakaways td")) == ["Core", "$131.43", "$120.00", "$11.43"]
  expect tab.texts(css(".verdict p > *"))
    == ["1 group would pay less alone", "Core would save $11.43."]

  // Neither of these two would leave by itself.
  tab.type("Weight of Peak use", "100")
  expect tab.texts(css("#breakaways td .name")) == ["Day", "Night"]
  expect tab.texts(css("#breakaways td"))[1..] == ["$383.33", "$340.00", "$43.33"]
  expect tab.is_visible("Day + Night would save $43.33.")

  tab.type("Weight of Shapley value", "100")
  expect tab.count(css("#breakaways td")) == 0
  expect tab.texts(css(".verdict p > *"))
    == ["No group would pay less alone", "7 possible groups were checked."]
}

test "the whole company is reported if it has promised too much" {
  tab = open_small()
  enter(tab, "Commitment", "35")
  expect tab.is_visible("Core would save $14.28.")
  expect tab.texts(css("#breakaways td"))
    == ["Core", "$134.28", "$120.00", "$14.28", "The whole company", "$470.00", "$460.00", "$10.00"]
}

test "all 255 groups can be reached, and a shorter list doesn't leave an empty page" {
  set_time_limit(120s)
  tab = open_with(Scenario { ..Example.full_week.scenario(), commitment: 5000 })
  expect tab.is_visible("255 groups would pay less alone")
  var seen = Set.of(tab.texts(css("#breakaways .row-link")))
  while tab.is_enabled("Next page") {
    tab.click("Next page")
    for members in tab.texts(css("#breakaways .row-link")) { seen.add(members) }
  }

  expect seen.size == 255
  tab.click(cheapest_switch)
  expect tab.count(css("#breakaways .row-link")) > 0
}

fn label_for(servers: Int) -> Text {
  (inside, outside) = (names_running(servers), names_running(255 - servers))
  match outside.size {
    0 => "The whole company"
    1 | 2 => "All but {outside.join(" and ")}"
    else => inside.join(" + ")
  }
}

test "each of 255 groups is shown once, with its own members and its own figures" {
  set_time_limit(120s)
  tab = open_with(doubling_company())
  for page in 0..26 {
    if page > 0 { tab.click("Next page") }
    var figures = List<Text>(), names = List<Text>()
    for rank in 10 * page..min(10 * page + 10, 255) {
      servers = 255 - rank
      (alone, billed) = ("${(6 * servers).with_commas()}.00", "${(12 * servers).with_commas()}.00")
      figures.extend([billed, alone, alone])
      outside = names_running(255 - servers)
      names.extend(if outside.size <= 2 { outside } else { names_running(servers) })
      link = css("#breakaways tbody tr:nth-child({rank % 10 + 1}) .row-link")
      expect tab.attribute(link, "aria-label") == "Look at {label_for(servers)}"
    }

    expect tab.texts(css("#breakaways td:not(:first-child)")) == figures
    expect tab.texts(css("#breakaways td .name")) == names
  }

  expect tab.count(css("#breakaways tbody tr")) == 5 and tab.is_disabled("Next page")
}

test "a large group is named by who it leaves out" {
  tab = open_with(Example.follow_the_sun.scenario())
  tab.click("Look at All but Mumbai Support")
  expect tab.texts(css("#breakaways [aria-current] .members > *")) == ["All but", "Mumbai Support"]
  expect tab.texts(css("#trial [aria-pressed=false]")) == ["Mumbai Support"]
}
