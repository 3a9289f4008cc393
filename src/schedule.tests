import ./samples { date }

test "the next delivery is the earliest one after today, in whatever order they're listed" {
  deliveries = [date("2027-10-01"), date("2026-09-20"), date("2027-07-15")]
  expect next_delivery(deliveries, date("2027-07-14")) == date("2027-07-15")
  expect next_delivery(deliveries, date("2027-07-15")) == date("2027-10-01")
  expect next_delivery(deliveries, date("2027-10-01")) is none
  expect next_delivery([], date("2027-01-01")) is none
}

fn need_on(day: Str) -> Need { samples.job("J", day, [("A", 1)]).needs()[0] }

test "a job is due up to and on the ship's day, and always if no ship is planned" {
  expect need_on(each("0001-01-01", "2027-07-15")).is_due(date("2027-07-15"))
  expect not need_on("2027-07-16").is_due(date("2027-07-15"))
  expect need_on("9999-12-31").is_due(none)
}
