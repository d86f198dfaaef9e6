import test_tabs { BrowserTab, css, open_blank_tab, open_tab }
import ./screens/steps { click_each, save_person }

with test_tabs

fn open_example() -> BrowserTab {
  tab = open_tab("/")
  tab.click("Try this example")
  tab
}

test "an unknown address offers a way back" {
  expect open_tab("/nowhere").is_visible("Go to the start")
}

test "today is the device's own date, and not the date in UTC" {
  tab = open_blank_tab()
  tab.set_time_zone("Pacific/Honolulu")
  tab.visit("/")
  expect tab.texts(css(".cursor")) == ["Feb 28, 2027"]
}

test "a saved form that can't be read is reported, and a new one can be started" {
  tab = open_tab("/family")
  tab.store(:local, "benefits-change-form", `{"form": 7}`)
  expect tab.has_text(css(".alert"), "couldn't be read")
  save_person(tab, "Dan", "1979-05-14")
  expect tab.count(css(".alert")) == 0 and tab.texts(css(".entry h2")) == ["Dan"]
}

test "every screen fits a small phone, even with a long name" {
  set_time_limit(120s)
  tab = open_example()
  tab.resize(340, 700)
  click_each(tab, ["Family", "Edit Maya Okafor"])
  save_person(tab, "Maya".repeat(15), "2001-06-17")
  for address in ["/", "/family", "/coverage", "/events", "/changes", "/review", "/handbook"] {
    tab.visit(address)
    expect (address, tab.overflows_horizontally(css("html"))) == (address, false)
  }
}

test "no run of clicks and typing breaks the page" {
  set_time_limit(120s)
  tab = open_example()
  tab.visit(each("/family", "/coverage", "/events", "/changes", "/review"))
  tab.run_random_steps(80)
}
