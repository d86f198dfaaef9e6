import ./samples { day }

test "paydays are the 15th and the month's last day, on weekends and in leap years too" {
  listed = between(first_from(day("2027-12-31")), first_from(day("2028-03-01")))
  expect listed.map(payday => "{date_of(payday)}")
    == ["2027-12-31", "2028-01-15", "2028-01-31", "2028-02-15", "2028-02-29"]
}

fn reached(today: Str) -> Text { "{date_of(reached_from(day(today)))}" }

test reached {
  "2027-03-10" => "2027-03-15"
  "2027-03-11" => "2027-03-31"
  "2027-03-15" => "2027-03-31"
  "2027-03-26" => "2027-03-31"
  "2027-03-27" => "2027-04-15"
  "2027-02-24" => "2027-03-15"
  "2028-02-24" => "2028-02-29"
  "2027-12-31" => "2028-01-15"
}
