// Why a lead that's taken off the due date can't put the finish in the past.
part of schedule

proof fn days_of_months_ascend(months: [YearMonth]) {
  require every i in 1..months.size { months[i - 1] < months[i] }

  spec dates = months.flat_map(month => month.first_day().through(month.last_day()))
  claim every i in 1..dates.size { dates[i - 1].day_number() < dates[i].day_number() }
  claim if months.last() is some(month) {
    dates.last() is some(date) and date.day_number() == month.last_day().day_number()
  }

  if not months.is_empty() { days_of_months_ascend(months[..months.size - 1]) }
}

// The plan's last days take at least as many days of the calendar.
proof fn last_days_fit(funded_days: [DayNumber], from: Int) {
  require every i in 1..funded_days.size { funded_days[i - 1] < funded_days[i] }
  claim if 0 <= from < funded_days.size {
    funded_days[funded_days.size - 1] - funded_days[from] >= funded_days.size - 1 - from
  }

  if 0 <= from < funded_days.size - 1 { last_days_fit(funded_days[..funded_days.size - 1], from) }
}
