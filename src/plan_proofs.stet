// Why a plan is accepted, and has the fewest changes.
part of plan

spec fn Planner.can_use(self, name: Name) -> Bool { is_open(@state, name, @worker, @shift) }

spec fn Planner.can_put(self, name: Name, stay: Span) -> Bool {
  @state.rooms.row(name) is some(room) and room.is_open_to(@worker, @shift) and room.fits(stay)
}

// ## Runs

spec fn Planner.can_keep(self, kept: [Name?]) -> Bool {
  kept.size == @stays.size and every at in 0..kept.size {
    if kept[at] is some(name) { @can_put(name, @stays[at]) }
  }
}

spec fn Planner.can_take(self, run: Run, from: Int) -> Bool {
  0 <= from < run.end <= @stays.size and every i in from..run.end { @can_put(run.room, @stays[i]) }
}

// That room's own run from `from` would end no later than `limit`.
spec fn Planner.stops_by(self, name: Name, kept: [Name?], from: Int, limit: Int) -> Bool {
  any end in from..=max(from, limit) {
    not (kept.get(end) is some(none) and @stays.get(end) is some(stay) and @can_put(name, stay))
  }
}

// Each run fits its room, and only a stay that fits nowhere has none.
spec fn Planner.are_sound(self, runs: [Run?]) -> Bool {
  runs.size == @stays.size and every at in 0..runs.size {
    match runs[at] {
      none => every name: Name { not @can_put(name, @stays[at]) }
      some(run) => @can_take(run, at)
    }
  }
}

// No room fits the whole of a run and the stay after it too.
spec fn Planner.are_longest(self, runs: [Run?]) -> Bool {
  runs.size == @stays.size and every at in 0..runs.size {
    if runs[at] is some(run) and run.end < runs.size {
      @needs_change(@stays[at].first, @stays[run.end].first)
    }
  }
}

spec fn is_free_at(fits: [Bool], kept: [Name?], at: Int) -> Bool {
  fits.get(at) == true and kept.get(at) is some(none)
}

spec fn is_run_end(fits: [Bool], kept: [Name?], from: Int, end: Int) -> Bool {
  from <= end <= fits.size
    and not is_free_at(fits, kept, end)
    and every i in from..end { is_free_at(fits, kept, i) }
}

spec fn reach(run: Run?, from: Int) -> Int {
  if run is some(found) { found.end } else { from }
}

// The run is now the longer of the one that it was, and this room's.
spec fn is_offered(was: Run?, now: Run?, room: Name, fits: [Bool], kept: [Name?], at: Int) -> Bool {
  (now == was
      or (now is some(run)
        and run.room == room
        and run.end > max(at, reach(was, at))
        and is_run_end(fits, kept, at, run.end)))
    and any end in at..=max(at, reach(now, at)) { not is_free_at(fits, kept, end) }
}

// ## Ways to book

// Each of its rooms could hold it, and each stay fits the room that it's given.
spec fn Planner.is_way(self, booking: Booking) -> Bool {
  is_for(booking, @worker, @shift, @roster)
    and (every name: Name {
      if booking.names(name) { @can_use(name) }
    })
    and every stay in @stays {
      every name: Name {
        if booking.gives(name, stay.first) { @can_put(name, stay) }
      }
    }
}

// The changes put each of the first `count` stays in a room that it fits.
spec fn Planner.has_housed(self, first_room: Name, changes: [Change], count: Int) -> Bool {
  count <= @stays.size
    and (every j in 0..changes.size {
      every i in 0..j { changes[i].from < changes[j].from }
    })
    and (every change in changes {
      @can_use(change.room) and any i in 0..count { change.from == @stays[i].first }
    })
    and (every i in 0..count { fits_somewhere(@state, @worker, @shift, @stays[i]) })
    and every i in 0..count {
      every name: Name {
        if is_room_on(first_room, changes, name, @stays[i].first) { @can_put(name, @stays[i]) }
      }
    }
}

// ## The fewest changes

// No one room fits all of the stays that begin from one day through the other.
spec fn Planner.needs_change(self, from: Int, through: Int) -> Bool {
  every name: Name {
    any stay in @stays { from <= stay.first <= through and not @can_put(name, stay) }
  }
}

// The date of the change before that one.
spec fn since(changes: [Change], number: Int) -> Int {
  if changes.get(number - 1) is some(change) { change.from } else { dates.first_day }
}

spec fn Planner.are_all_needed(self, changes: [Change]) -> Bool {
  every k in 0..changes.size { @needs_change(since(changes, k), changes[k].from) }
}

// Any other way has to make each of its changes no later than the plan does.
proof fn no_way_changes_later(planner: Planner, changes: [Change], other: Booking, count: Int) {
  require planner.are_all_needed(changes) and planner.is_way(other) and 0 <= count <= changes.size
  decreases count

  claim count <= other.changes.size and since(other.changes, count) <= since(changes, count)

  if count > 0 {
    no_way_changes_later(planner, changes, other, count - 1)

    // The room that the other way has by then misses a stay up to the plan's next change.
    room = if count == 1 { other.first_room } else { other.changes[count - 2].room }
    prove any stay in planner.stays {
      since(changes, count - 1) <= stay.first <= changes[count - 1].from
        and not other.gives(room, stay.first)
    }
  }
}

// ## What BOOK accepts

proof fn ways_are_accepted(planner: Planner, booking: Booking) {
  require planner.roster.has_stays(planner.stays)
    and is_for(booking, planner.worker, planner.shift, planner.roster)

  claim planner.is_way(booking) == planner.state.can_book(booking)

  prove every name: Name {
    if booking.names(name) and planner.state.rooms.row(name) is some(room) {
      room.is_free_for(booking.occupant_of(name).nights()) == every stay in planner.stays {
        if booking.gives(name, stay.first) { room.fits(stay) }
      }
    }
  } by {
    if planner.state.rooms.row(name) is some(found) {
      room_is_free_for_its_stays(booking, planner.stays, name, found)
    }
  }
}

proof fn room_is_free_for_its_stays(booking: Booking, stays: [Span], name: Name, room: Room) {
  require booking.roster.has_stays(stays) and booking.names(name)

  claim room.is_free_for(booking.occupant_of(name).nights()) == every stay in stays {
    if booking.gives(name, stay.first) { room.fits(stay) }
  }

  nights = booking.occupant_of(name).nights()
  prove every stay in stays {
    every day: Day {
      if stay.first <= day <= stay.last { nights.has_night(day) == booking.gives(name, stay.first) }
    }
  }

  prove every stay in stays {
    if booking.gives(name, stay.first) and room.is_free_for(nights) { room.fits(stay) }
  } by {
    free_room_fits(room, nights, stay)
  }
}

proof fn free_room_fits(room: Room, nights: Nights, stay: Span) {
  require room.is_free_for(nights)
  require every day: Day {
    if stay.first <= day <= stay.last { nights.has_night(day) }
  }

  claim room.fits(stay)

  prove every occupant in room.occupants {
    every night: Day {
      if occupant.nights().has_night(night)
          and stay.first <= night + room.cleaning
          and night <= stay.last + room.cleaning {
        nights.has_night(min(max(night, stay.first), stay.last))
          and both_need_room(nights, occupant.nights(), room.cleaning, max(night, stay.first))
      }
    }
  }
}
