import test_tabs { BrowserTab, css }
import ../screens/steps { add_event, click_each, open_with_coverage }

with test_tabs

// This chart has the 243 days from January 1 to August 31.
fn open_timeline() -> BrowserTab {
  tab = open_with_coverage()
  add_event(tab, "Birth", tick: ["Theo"])
  click_each(tab, ["Changes", "Medical for Theo", "Open PPO", "Review"])
  tab
}

fn bars(tab: BrowserTab, person: Int) -> List<(F64, F64)> {
  edges(tab, "[data-person='{person}'] [data-benefit=medical] .bar")
}

// Measures where elements begin and end, in days from the left edge of the chart.
fn edges(tab: BrowserTab, selector: Str) -> List<(F64, F64)> {
  lane = tab.bounding_box(css(".totals"))
  day_width = lane.width / 243.0
  tab.bounding_boxes(css(selector)).map(bar => {
    (((bar.x - lane.x) / day_width).round(), ((bar.x + bar.width - lane.x) / day_width).round())
  })
}

test "each bar begins and ends on its own dates" {
  tab = open_timeline()
  expect tab.texts(css(".month")) == ["Jan", "Feb", "Mar", "Apr", "May", "Jun", "Jul", "Aug"]
  expect bars(tab, 1) == [(0.0, 47.0), (47.0, 243.0)]
  expect bars(tab, 3) == [(0.0, 47.0), (47.0, 181.0)]
  expect bars(tab, 4) == [(47.0, 243.0)]
  expect tab.texts(css("[data-person='3'] .bar")) == ["Alder HMO", "Open PPO", "Dental Basic"]
  expect tab.texts(css(".totals span")) == ["$358.50", "$521.50", "$506.50"]
}

test "the months, the prices and the cursor are on the same scale as the bars" {
  tab = open_timeline()
  expect edges(tab, ".month").map(it => it.0) == [0.0, 31.0, 59.0, 90.0, 120.0, 151.0, 181.0, 212.0]
  expect edges(tab, ".totals div") == [(0.0, 47.0), (47.0, 181.0), (181.0, 243.0)]
  expect edges(tab, ".cursor")[0].0 == 59.0
}

test "the slider reads off the people, the tier and the price on its day" {
  tab = open_timeline()
  expect tab.texts(css(".cursor")) == ["Mar 1, 2027"]
  tab.type("Day", "180")
  expect tab.texts(css(".cursor")) == ["Jun 30, 2027"]
  expect tab.texts(css(".readout [data-benefit=dental] div > *"))
    == ["Dental Basic · $24.50", "Employee + children", "Dan, Maya"]
  tab.click(css(".jumps button", text: "Maya turns 26"))
  expect tab.value("Day") == "181"
  expect tab.texts(css(".readout [data-benefit=dental] div > *"))
    == ["Dental Basic · $9.50", "Employee only", "Dan"]
}

test "a child who aged out years ago doesn't stretch the chart, but is still listed" {
  tab = open_with_coverage()
  click_each(tab, ["Family", "Edit Maya"])
  steps.save_person(tab, "Maya", "1998-06-17")
  tab.click("Review")
  expect tab.texts(css(".month")) == ["Feb", "Mar", "Apr"]
  expect tab.count(css("[data-person='3'] .bar")) == 0
  expect tab.has_text(css(".soon"), "Maya loses medical and dental coverage after Jun 30, 2024.")
}

test "dragging across the chart moves the cursor to the day under the pointer" {
  tab = open_timeline()
  lane = tab.bounding_box(css(".totals"))
  (margin, day_width) = (lane.x - tab.bounding_box("Day").x, lane.width / 243.0)
  tab.point_at("Day", margin + 10.0 * day_width, 100.0)
  tab.pointer_down()
  tab.point_at("Day", margin + 200.5 * day_width, 100.0)
  tab.pointer_up()
  expect tab.texts(css(".cursor")) == ["Jul 20, 2027"]
}
