import ./model { Sample, SmallCleaning }
import ./booking { Booking }
import ./room { Wing }
import ./state { State }

data SampleRoom { is_quiet: Bool, cleaning: SmallCleaning, applicants: [Sample; 3] }

// Books each applicant in turn, and returns the nights of everyone that the model lets in.
fn fill(edit state: State, name: Name, sample: SampleRoom) -> List<Bool> {
  wing: Wing = if sample.is_quiet { :quiet } else { :ordinary }
  shift: Shift = if sample.is_quiet { :night } else { :day }
  state.set_up_room(name, wing, sample.cleaning)
  var taken = List.filled(model.calendar_days, false)
  for i, applicant in sample.applicants {
    booking = Booking("w{i}", shift, applicant.roster(), name)
    nights = applicant.nights()
    if model.first_shared_day(nights, taken, sample.cleaning) is some(expected) {
      expect state.book(booking) fails :clash(day, _, _) and day == expected
    } else {
      state.book(booking)
      for day, is_slept in nights { taken[day] = taken[day] or is_slept }
    }
  }

  taken
}

// Tries longer and longer stays, and returns the last night of the first one that doesn't fit.
fn first_night_too_many(nights: [Bool], taken: [Bool], cleaning: Int) -> Int {
  var so_far = List.filled(model.calendar_days, false)
  for day, is_slept in nights {
    so_far[day] = is_slept
    if is_slept and model.first_shared_day(so_far, taken, cleaning) is not none { return day }
  }

  panic("the whole stay doesn't fit")
}

test "a search agrees with the model" (samples: [SampleRoom; 4], is_night: Bool, worker: Sample) {
  var state = State.new(), free = List<Text>(), partial = List<(Int, Int, Text)>()
  nights = worker.nights()
  for i, sample in samples {
    name = "A{i}"
    taken = fill(edit state, name, sample)
    if sample.is_quiet != is_night { continue }
    match model.first_shared_day(nights, taken, sample.cleaning) {
      none => free.push(name)
      some(day) => partial.push((first_night_too_many(nights, taken, sample.cleaning), day, name))
    }
  }

  found = find(state.rooms, if is_night { :night } else { :day }, worker.roster())
  expect found.free == free
  partial.sort_by(((night, day, _)) => (-night, -day))
  expect found.longest.map(fit => (Int(fit.first_lost_night), Int(fit.clash.day), Text(fit.room)))
    == partial.first()
}
