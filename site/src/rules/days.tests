import ./samples { date }

fn end_of_life(start: Str, years: Life) -> Text {
  "{Date.from_day_number(last_day_of_life(date(start), years))}"
}

test end_of_life {
  "2027-01-01", 1  => "2027-12-31"
  "2027-03-01", 1  => "2028-02-29"
  "2028-02-28", 1  => "2029-02-27"
  "2028-02-29", 1  => "2029-02-27"
  "2028-03-01", 1  => "2029-02-28"
  "2028-02-29", 4  => "2032-02-28"
  "2096-02-29", 4  => "2100-02-27"
  "2100-12-31", 20 => "2120-12-30"
}

test "a new line switches on the first of next month" {
  expect usual_start(date("2027-01-31")) == date("2027-02-01")
  expect usual_start(date("2027-12-01")) == date("2028-01-01")
  expect usual_start(date("1970-01-01")) == date("2000-01-01")
  expect usual_start(date("2100-12-01")) == date("2100-12-01")
}
