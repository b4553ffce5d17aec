import ./helpers { day }

fn rules(after: FilingClock) -> Rules {
  Rules {
    filing: FilingRule { days: 90, after },
    completion_notice: CompletionNoticeRule { within_days: 15, direct_days: 60, other_days: 30 },
  }
}

test "the day of a deadline is still in time" {
  expect not has_passed(day("03-10"), day("03-10"))
  expect has_passed(day("03-10"), day("03-11"))
  expect not has_passed(none, day("12-31"))
}

test "a deadline moves past weekends and holidays" {
  usual = rules(:last_work)
  expect usual.deadline(day("03-02"), 4) == day("03-06")
  expect usual.deadline(day("03-02"), each(5, 6, 7)) == day("03-09")
  expect Rules { ..usual, weekends_extend: false }.deadline(day("03-02"), 5) == day("03-07")

  holidays = Rules { ..usual, holidays: [day("03-09"), day("03-06")] }
  expect holidays.deadline(day("03-02"), 4) == day("03-10")
}

test "a deadline past the end of the calendar never comes" {
  expect rules(:last_work).deadline(day("03-02"), 1 << 56) is none
  last = Date { year: 9999, month: 12, day: 31 }
  expect Rules { ..rules(:last_work), holidays: [last] }.deadline(last, 0) is none
}

test "notice is due after each piece of work, or after the first" {
  free = rules(:last_work)
  expect free.notice_deadline(day("03-03"), day("04-01")) is none

  lenient = Rules { ..free, notice: NoticeRule { days: 20, if_late: :reaches_back } }
  expect lenient.notice_deadline(day("03-03"), day("04-01")) == day("04-21")

  strict = Rules { ..free, notice: NoticeRule { days: 20, if_late: :forfeits } }
  expect strict.notice_deadline(day("03-03"), day("04-01")) == day("03-23")
}

test "the time to file runs from the last work, or from completion" {
  done = Completion { date: day("04-01") }
  expect rules(:last_work).filing_deadline(false, day("03-03"), none) == day("06-01")
  expect rules(:last_work).filing_deadline(false, day("03-03"), done) == day("06-01")
  expect rules(:completion).filing_deadline(false, day("03-03"), none) is none
  expect rules(:completion).filing_deadline(false, day("03-03"), done) == day("06-30")
}

test "a notice of completion shortens the time to file, unless it's late" {
  usual = rules(:completion)
  in_time = Completion { date: day("04-01"), noticed: day("04-16") }
  expect usual.filing_deadline(false, day("03-03"), in_time) == day("05-18")
  expect usual.filing_deadline(true, day("03-03"), in_time) == day("06-15")

  late = Completion { ..in_time, noticed: day("04-17") }
  expect usual.filing_deadline(false, day("03-03"), late) == day("06-30")
  expect Rules { ..usual, completion_notice: none }.filing_deadline(false, day("03-03"), in_time)
    == day("06-30")
}

test "a notice of completion never lengthens it" {
  done = Completion { date: day("04-01"), noticed: day("04-16") }
  expect rules(:last_work).filing_deadline(true, day("03-03"), done) == day("06-01")
}
