import ./rules/history { History }
import ./rules/samples { day }
import ./rules/statement { Statement }

test "each example makes the same changes on every day of a leap year" {
  for today in day("2028-01-01").through(day("2028-12-31")) {
    counts = Example.all.map(example => {
      var filled = Form()
      fill(edit filled, example, today)
      history = History(filled.household, filled.wishes, today)
      Statement(history).changes_by(history.horizon()).size
    })

    expect counts == [5, 5, 3]
  }
}
