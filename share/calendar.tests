fn date(text: Str) -> time.Date { time.Date.parse(text) else panic("that isn't a date") }

fn stage_at(moment: Str, shoots_on: Str = "2027-03-02") -> Stage {
  stage(false, date(shoots_on), today(time.parse(moment) else panic("that isn't a time")))
}

test "a scene opens and closes at midnight in Lagos" {
  expect stage_at("2027-02-26T23:59:59+01:00") is :locked
  expect stage_at("2027-02-27T00:00:00+01:00") is :open
  expect stage_at("2027-03-03T23:59:59+01:00") is :open
  expect stage_at("2027-03-04T00:00:00+01:00") is :closed
  expect opens_on(date("2027-03-02")) == date("2027-02-27")
  expect last_open_day(date("2027-03-02")) == date("2027-03-03")
}

test "a scene at either end of the calendar isn't open" {
  expect stage_at("2027-03-01T09:00:00Z", "9999-12-31") is :locked
  expect stage_at("2027-03-01T09:00:00Z", "0000-01-01") is :closed
}

test "a draft is never open" (shoots_on: time.Date) {
  expect stage(true, shoots_on, shoots_on) is :draft
}

test "crew can open a scene from seven days before it's shot to the day after" {
  for (day, expected) in [("12", Stage.locked), ("13", :open), ("21", :open), ("22", :closed)] {
    expect stage(false, date("2027-03-20"), date("2027-03-{day}"), to: :crew) == expected
  }

  expect opens_on(date("2027-03-20"), to: :crew) == date("2027-03-13")
}
