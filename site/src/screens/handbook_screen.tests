import test_tabs { css, open_tab }

test "the handbook gives each event's deadline and start, and each plan's prices" with test_tabs {
  tab = open_tab("/family")
  tab.click("Handbook")
  rules = tab.texts(css(".rules tbody tr > *")).chunks(4).map(row => row[..3].join(" | "))
  expect rules.size == 10
  expect rules[1] == "Birth | 60 days | On the day itself"
  expect rules[3] == "Marriage | 30 days | On the 1st of the next month"
  expect tab.texts(css(".rates tr > *")).chunks(5).map(row => row.join(" | ")) == [
    "Plan | Employee only | Employee + spouse | Employee + children | Family",
    "Alder HMO | $96.00 | $228.00 | $187.00 | $334.00",
    "Open PPO | $148.00 | $342.00 | $281.00 | $497.00",
    "Saver HDHP | $44.00 | $126.00 | $98.00 | $189.00",
    "Dental Basic | $9.50 | $21.00 | $24.50 | $37.00",
    "Dental Plus | $19.00 | $41.50 | $48.00 | $72.50",
    "ClearSight | $5.25 | $10.50 | $11.75 | $17.00",
  ]
}

test "the handbook says whose lost coverage or adoption counts" with test_tabs {
  rule = each(
    "Lost other coverage opens choices only if it names you, or someone who's eligible",
    "An adoption opens choices only if it names someone who's within the age limit on its day.",
  )
  expect open_tab("/handbook").has_text(css(".handbook > h1 + ul"), rule)
}

test "the handbook explains the paychecks, with payroll's own numbers" with test_tabs {
  rules = open_tab("/handbook").texts(css(".payroll li")).join(" ")
  for words in [
    "the 15th takes any odd cent",
    "at least 5 days after you sign",
    "take the old amount",
    "each paycheck takes $100.00 of it",
    "the whole refund",
    "“From an earlier form”",
    "After you sign, you can still change how you pay",
    "print it again for the benefits office",
    "reaches only the paydays that are at least 5 days after it",
  ] {
    expect rules.contains(words)
  }
}

test "the handbook gives the rules for what comes after signing" with test_tabs {
  rules = open_tab("/handbook").texts(css(".later li")).join(" ")
  for words in [
    "can't start before the latest change that was carried forward",
    "lets you change only your address",
    "signing it again can count the same days twice",
    "however many forms ago they joined your family",
  ] {
    expect rules.contains(words)
  }
}
