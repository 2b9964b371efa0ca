import ./model { Sample, SmallDay }

test "the next night in a room is the model's" (sample: Sample, ends: List<(SmallDay, SmallDay)>) {
  periods = ends.map(((a, b)) => Span { first: min(a, b), last: max(a, b) })
  var expected = sample.nights()
  for day in 0..expected.size {
    if not periods.any(period => period.first <= day <= period.last) { expected[day] = false }
  }

  roster = sample.roster()
  nights = Nights { roster, periods: periods[..] }
  for day in 0..expected.size {
    expect nights.next_night(day) == expected[day..].find(true).map(offset => day + offset)
  }
}
