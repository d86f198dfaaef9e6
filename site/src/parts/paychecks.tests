// The figures here were worked out by hand. Today is March 1, 2027, unless a test waits.
import test_tabs { BrowserTab, css }
import ../screens/steps {
  add_child, add_event, balance, click_each, hold, open_owing_for_mia, open_signed_for_mia,
  open_with_couple, paychecks, open_days_later, rows, tick_all_and_sign,
}

with test_tabs

fn working(tab: BrowserTab) -> List<Text> { rows(tab, "How the balance is worked out") }

const no_balance = "This form has no balance to pay or refund."

test "a baby who's added on her 60th day brings a back premium, taken at $100 a paycheck" {
  tab = open_owing_for_mia()
  expect balance(tab) == "You owe a back premium of $315.00."
  expect tab.texts(css(".balance p")) == [
    "If it's signed today, this form reaches payroll on Mar 15, 2027. From then on, each paycheck takes $100.00 of the back premium, or what's left.",
  ]
  expect working(tab) == [
    "Dec 15, 2026 | $171.00 | $173.50 | +$2.50",
    "Dec 31, 2026 | $171.00 | $173.50 | +$2.50",
    "Jan 15, 2027 | $171.00 | $248.50 | +$77.50",
    "Jan 31, 2027 | $171.00 | $248.50 | +$77.50",
    "Feb 15, 2027 | $171.00 | $248.50 | +$77.50",
    "Feb 28, 2027 | $171.00 | $248.50 | +$77.50",
  ]
  expect paychecks(tab) == [
    "Mar 15, 2027 | $248.50 | +$100.00 Back premium | $348.50",
    "Mar 31, 2027 | $248.50 | +$100.00 Back premium | $348.50",
    "Apr 15, 2027 | $248.50 | +$100.00 Back premium | $348.50",
    "Apr 30, 2027 | $248.50 | +$15.00 Back premium | $263.50",
    "May 15, 2027 | $248.50 | None | $248.50",
    "May 31, 2027 | $248.50 | None | $248.50",
  ]
}

test "it can be paid all at once instead, and that choice is saved" {
  tab = open_owing_for_mia()
  tab.click("All at once")
  tab.reload()
  expect tab.is_checked("All at once")
  expect paychecks(tab) == [
    "Mar 15, 2027 | $248.50 | +$315.00 Back premium | $563.50",
    "Mar 31, 2027 | $248.50 | None | $248.50",
    "Apr 15, 2027 | $248.50 | None | $248.50",
    "Apr 30, 2027 | $248.50 | None | $248.50",
  ]
  expect tab.has_text(css(".balance p"), "That paycheck takes the whole back premium")
  click_each(tab, ["Changes", "$100.00 a paycheck"])
  expect paychecks(tab)[0].ends_with("| $348.50")
}

// Dan has the HMO and ClearSight, and adds Theo to both. The form is left open on March 10.
fn open_for_theo() -> BrowserTab {
  first = open_with_couple()
  add_child(first, "Theo", "2027-02-22")
  click_each(first, ["Coverage", "Alder HMO", "ClearSight"])
  add_event(first, "Birth", tick: ["Theo"])
  click_each(first, ["Changes", "Medical for Theo", "Vision for Theo"])
  open_days_later(first, 9)
}

fn expect_march_10(tab: BrowserTab) {
  expect balance(tab) == "You owe a back premium of $24.38."
  expect working(tab)
    == ["Feb 15, 2027 | $50.63 | $62.82 | +$12.19", "Feb 28, 2027 | $50.62 | $62.81 | +$12.19"]
  expect paychecks(tab) == [
    "Mar 15, 2027 | $99.38 | +$24.38 Back premium | $123.76",
    "Mar 31, 2027 | $99.37 | None | $99.37",
    "Apr 15, 2027 | $99.38 | None | $99.38",
    "Apr 30, 2027 | $99.37 | None | $99.37",
  ]
}

test "a draft misses a payday once that's less than five days away" {
  early = open_for_theo()
  expect_march_10(early)
  tab = open_days_later(early, 1)
  expect balance(tab) == "You owe a back premium of $73.13."
  expect working(tab)[2..] == ["Mar 15, 2027 | $50.63 | $99.38 | +$48.75"]
  expect paychecks(tab)[..2] == [
    "Mar 15, 2027 Too soon for this form | $50.63 | None | $50.63",
    "Mar 31, 2027 | $99.37 | +$73.13 Back premium | $172.50",
  ]
}

test "a signed form keeps the figures of its signing day" {
  early = open_for_theo()
  tick_all_and_sign(early)
  tab = open_days_later(early, 30)
  expect_march_10(tab)
  expect tab.has_text(css(".balance p"), "This form reaches payroll on Mar 15, 2027.")
  expect tab.texts(css(".schedule h3")) == ["Each payday from Mar 10, 2027 on"]
}

test "the paychecks fit a small phone, and are printed with the statement" {
  set_time_limit(120s)
  tab = open_signed_for_mia()
  tab.resize(340, 700)
  for part in ["html", ".balance", ".schedule"] {
    expect (part, tab.overflows_horizontally(css(part))) == (part, false)
  }

  tab.set_printing(true)
  expect not tab.is_visible("Print")
  for text in ["You owe a back premium of $315.00.", "Dec 15, 2026", "May 31, 2027", "$263.50"] {
    expect tab.is_visible(text)
  }
}

test "a refund is given whole, and is netted against a back premium" {
  tab = open_with_couple()
  hold(tab, "Open PPO", ["Pia"])
  add_event(tab, "Divorce", date: "2027-01-05")
  expect balance(tab) == "You're due a refund of $194.00."
  expect tab.has_text(css(".balance p"), "That paycheck gives you the whole refund.")
  expect paychecks(tab)[..2] == [
    "Mar 15, 2027 | $74.00 | −$194.00 Refund | $120.00 back",
    "Mar 31, 2027 | $74.00 | None | $74.00",
  ]
  expect tab.texts(css("form > label"))
    == ["I understand that Pia loses medical coverage after Jan 31, 2027."]

  tab.click("Family")
  add_child(tab, "Mia", "2027-01-01")
  add_event(tab, "Birth", tick: ["Mia"])
  tab.click("Changes")
  tab.click(css("[data-kind=birth] [aria-label='Medical for Mia']"))
  expect balance(tab) == "You owe a back premium of $94.00."
  expect paychecks(tab)[..2] == [
    "Mar 15, 2027 | $140.50 | +$94.00 Back premium | $234.50",
    "Mar 31, 2027 | $140.50 | None | $140.50",
  ]
}

test "a 26th birthday that has passed brings no refund" {
  tab = open_with_couple()
  add_child(tab, "Maya", "2000-12-10")
  hold(tab, "Alder HMO", ["Maya"])
  add_event(tab, "Move out of Alder County", date: "2027-01-31")
  expect balance(tab) == "You owe a back premium of $52.00."
  expect working(tab)
    == ["Feb 15, 2027 | $48.00 | $74.00 | +$26.00", "Feb 28, 2027 | $48.00 | $74.00 | +$26.00"]
  expect paychecks(tab)[0] == "Mar 15, 2027 | $74.00 | +$52.00 Back premium | $126.00"
}

fn each_to_april(amount: Str) -> List<Text> {
  ["Mar 15", "Mar 31", "Apr 15", "Apr 30"].map(day => "{day}, 2027 | {amount} | None | {amount}")
}

test "a change that payroll hears of in time leaves no balance" {
  tab = open_with_couple()
  hold(tab, "Alder HMO", [])
  add_event(tab, "Move out of Alder County", date: "2027-02-03")
  add_event(tab, "Marriage", date: "2027-04-20")
  expect balance(tab) == no_balance and working(tab) == []
  expect paychecks(tab) == each_to_april("$74.00")
}

test "a plan that's chosen under an adoption is refunded for only if the adoption opens it" {
  tab = open_with_couple()
  add_child(tab, "Leo", "2001-02-01")
  hold(tab, "Alder HMO", [])
  add_event(tab, "Adoption", date: "2027-02-03", tick: ["Leo"])
  click_each(tab, ["Changes", "Saver HDHP"])
  expect balance(tab) == "You're due a refund of $48.29."
  expect working(tab)
    == ["Feb 15, 2027 | $48.00 | $23.86 | −$24.14", "Feb 28, 2027 | $48.00 | $23.85 | −$24.15"]
  expect paychecks(tab)[0] == "Mar 15, 2027 | $22.00 | −$48.29 Refund | $26.29 back"

  click_each(tab, ["Family", "Edit Leo"])
  steps.save_person(tab, "Leo", "2001-01-31")
  expect balance(tab) == no_balance and paychecks(tab) == each_to_april("$48.00")
}
