// A plain model of the whole server, written from README.md. It keeps its bookings in one list,
// compares them on model.tests' calendar, and says what each request and its reply look like.
import time
import ./model { Sample, SampleException, SmallCleaning, SmallDay }

// There are few rooms and workers, so that steps often meet.
pub type Door = a | b | c
pub type Worker = ann | bob | cy

// Changes of room, in any order. Of those on one day, the first is used.
pub type Switches = List<(SmallDay, Door)> where it.size <= 3

// Generated contracts have all ended by the last of these days.
pub const last_date = 85

// A purge's cutoff, or the server's date.
pub type AnyDate = Int where 0 <= it <= last_date

pub type Step =
  | set_up(Door, is_quiet: Bool, SmallCleaning)
  | remove(Door)
  | book(Door, Worker, is_night: Bool, Sample, Switches)
  // The booking gets this length, and these exceptions in place of its own.
  | amend(Door, Worker, length: SmallDay, wishes: [SampleException; 4], Switches?, today: SmallDay?)
  | cancel(Door, Worker, today: SmallDay?)
  | purge(Door, cutoff: AnyDate)
  | find(is_night: Bool, Sample)
  | plan(Worker, is_night: Bool, Sample)
  | replan(Door, Worker, length: SmallDay, wishes: [SampleException; 4], today: SmallDay?)

pub fn Step.is_search(self) -> Bool {
  self is :find(_, _) | :plan(_, _, _) | :replan(_, _, _, _, _)
}

data Setup { is_quiet: Bool, cleaning: Int }
data Booking { door: Door, worker: Worker, sample: Sample, switches: List<(Int, Door)> }

// A booking's nights in one room.
data Guest { worker: Worker, nights: List<Bool> }

pub type Desk {
  server_date: AnyDate,
  rooms: Map<Door, Setup> = Map(),
  bookings: List<Booking> = [],
}

pub fn Desk.new(server_date: AnyDate = last_date) -> Desk { Desk { server_date } }

// ## Bookings

fn in_order(switches: Switches) -> List<(Int, Door)> {
  var ordered = List<(Int, Door)>()
  for day in 0..model.calendar_days {
    if switches.first_where(switch => switch.0 == day) is some((_, door)) {
      ordered.push((day, door))
    }
  }

  ordered
}

fn Booking.names(self, door: Door) -> Bool {
  door == @door or @switches.any(switch => switch.1 == door)
}

fn Booking.door_on(self, day: Int) -> Door {
  @switches.last_where(switch => switch.0 <= day).map(switch => switch.1) else @door
}

fn Booking.nights_in(self, door: Door) -> List<Bool> {
  nights = @sample.nights()
  List.filled_by(nights.size, day => nights[day] and @door_on(day) == door)
}

// The refusal for the first night before today that `now` wouldn't have in the same room.
fn Booking.slept_refusal(self, now: Booking?, today: SmallDay?) -> Text? {
  nights = @sample.nights()
  for day in 0..try today {
    door = @door_on(day)
    if nights[day] and not (now is some(kept) and kept.nights_in(door)[day]) {
      return "ERR slept date={date(day)}"
    }
  }

  none
}

// ## Requests

fn date(day: Int) -> Text { "{time.Date.from_day_number(day)}" }

fn shift(is_night: Bool) -> Str {
  if is_night { "night" } else { "day" }
}

fn wing(is_quiet: Bool) -> Str {
  if is_quiet { "quiet" } else { "ordinary" }
}

fn exception_words(sample: Sample) -> List<Text> {
  sample.exceptions().map(exception => match exception {
    :leave(span) => "leave={date(span.first)}..{date(span.last)}"
    :extra(span) => "extra={date(span.first)}..{date(span.last)}"
    :move(trip, span) => "move={date(trip)}:{date(span.first)}..{date(span.last)}"
  })
}

fn stay(is_night: Bool, sample: Sample) -> Text {
  dates = "start={date(sample.start)} end={date(sample.start + sample.length)}"
  "shift={shift(is_night)} cycle={sample.on}/{sample.off} {dates} {exception_words(sample).join(" ")}"
}

fn changes_field(switches: [(Int, Door)]) -> Text {
  if switches.is_empty() { return "changes=none" }
  "changes={switches.map(((day, door)) => "{date(day)}:{door.name}").join(",")}"
}

fn today_field(today: SmallDay?) -> Text { today.map(day => "today={date(day)}") else "" }

// Names only what differs.
fn differences(was: Sample, now: Sample) -> Text {
  (before, after) = (exception_words(was), exception_words(now))
  var words = after.filter(word => not before.has(word))
  for word in before {
    if not after.has(word) { words.push("undo-{word}") }
  }

  if now.length != was.length { words.push("end={date(now.start + now.length)}") }
  words.join(" ")
}

fn Desk.amendment(
  self,
  door: Door,
  worker: Worker,
  length: SmallDay,
  wishes: [SampleException; 4],
) -> Text {
  words = @booking(door, worker).map(at => {
    was = @bookings[at].sample
    differences(was, Sample { ..was, length, wishes })
  })

  "room={door.name} worker={worker.name} {words else ""}"
}

pub fn Desk.request(self, step: Step) -> Text {
  match step {
    :set_up(door, is_quiet, cleaning) =>
      "ROOM room={door.name} wing={wing(is_quiet)} cleaning={cleaning}"
    :remove(door) => "REMOVE room={door.name}"
    :book(door, worker, is_night, sample, switches) => {
      changes = if switches.is_empty() { "" } else { changes_field(in_order(switches)) }
      "BOOK room={door.name} worker={worker.name} {stay(is_night, sample)} {changes}"
    }
    :amend(door, worker, length, wishes, switches, today) => {
      changes = switches.map(given => changes_field(in_order(given))) else ""
      "AMEND {@amendment(door, worker, length, wishes)} {changes} {today_field(today)}"
    }
    :cancel(door, worker, today) =>
      "CANCEL room={door.name} worker={worker.name} {today_field(today)}"
    :purge(door, cutoff) => "PURGE room={door.name} before={date(cutoff)}"
    :find(is_night, sample) => "FIND {stay(is_night, sample)}"
    :plan(worker, is_night, sample) => "PLAN worker={worker.name} {stay(is_night, sample)}"
    :replan(door, worker, length, wishes, today) =>
      "REPLAN {@amendment(door, worker, length, wishes)} {today_field(today)}"
  }
}

// ## Replies

fn Desk.booking(self, door: Door, worker: Worker) -> Int? {
  try @bookings.find_where(booking => booking.names(door) and booking.worker == worker)
}

fn Desk.guests(self, door: Door) -> List<Guest> {
  @bookings
    .filter(booking => booking.names(door))
    .map(booking => Guest { worker: booking.worker, nights: booking.nights_in(door) })
}

// Returns the day, and whom it's with.
fn first_clash(nights: [Bool], guests: [Guest], cleaning: Int) -> (Int, Text)? {
  guests
    .filter_map(
      guest => (try model.first_shared_day(nights, guest.nights, cleaning), Text(guest.worker.name))
    )
    .min()
}

// Takes the step, and returns the replies that would be right. There's more than one only if a
// longer cleaning time makes occupants clash, since any of them may be named.
pub fn Desk.take_step(edit self, step: Step) -> List<Text> {
  match step {
    :set_up(door, is_quiet, cleaning) => @set_up(door, Setup { is_quiet, cleaning })
    :remove(door) => [@remove(door)]
    :book(door, worker, is_night, sample, switches) => [
      @book(Booking { door, worker, sample, switches: in_order(switches) }, is_night),
    ]
    :amend(door, worker, length, wishes, switches, today) => [
      @amend(door, worker, length, wishes, switches, today),
    ]
    :cancel(door, worker, today) => [@cancel(door, worker, today)]
    :purge(door, cutoff) => [@purge(door, cutoff)]
    :find(is_night, sample) => [@find(is_night, sample.nights())]
    :plan(worker, is_night, sample) => [@plan(worker, is_night, sample, none, none)]
    :replan(door, worker, length, wishes, today) => [@replan(door, worker, length, wishes, today)]
  }
}

fn Desk.set_up(edit self, door: Door, setup: Setup) -> List<Text> {
  guests = @guests(door)
  if not guests.is_empty() and @rooms.get(door)?.is_quiet != setup.is_quiet {
    return ["ERR wrong_wing"]
  }

  held = guests.map(guest => model.held_days(guest.nights, setup.cleaning))
  for day in 0..model.calendar_days {
    var refusals = List<Text>()
    for i, guest in guests {
      if held[i][day] {
        refusals.push("ERR clash date={date(day)} with={guest.worker.name}")
      }
    }

    if refusals.size > 1 { return refusals }
  }

  @rooms[door] = setup
  ["OK"]
}

fn Desk.remove(edit self, door: Door) -> Text {
  if not @rooms.has(door) { return "ERR no_such_room" }
  if not @guests(door).is_empty() { return "ERR occupied" }
  @rooms.swap_remove(door)
  "OK"
}

fn Desk.book(edit self, booking: Booking, is_night: Bool) -> Text {
  nights = booking.sample.nights()
  for (day, _) in booking.switches {
    if day > 0 and nights[day - 1] and nights[day] { return "ERR mid_stay date={date(day)}" }
  }

  doors = Door.all.filter(door => booking.names(door))
  if doors.any(door => not @rooms.has(door)) { return "ERR no_such_room" }
  if doors.any(door => @booking(door, booking.worker) is not none) { return "ERR already_booked" }
  if doors.any(door => @rooms[door].is_quiet != is_night) { return "ERR wrong_wing" }
  clashes = doors.filter_map(door => {
    (day, name) = try first_clash(booking.nights_in(door), @guests(door), @rooms[door].cleaning)
    (day, Text(door.name), name)
  })

  if clashes.min() is some((day, room, name)) {
    return "ERR clash date={date(day)} with={name}{if booking.switches.is_empty() { "" } else { " room={room}" }}"
  }

  @bookings.push(booking)
  "OK"
}

fn Desk.amend(
  edit self,
  door: Door,
  worker: Worker,
  length: SmallDay,
  wishes: [SampleException; 4],
  switches: Switches?,
  today: SmallDay?,
) -> Text {
  room = @rooms.get(door) else return "ERR no_such_room"
  var changed = copy self
  was = changed.bookings.remove(@booking(door, worker) else return "ERR not_booked")
  now = Booking {
    ..was,
    sample: Sample { ..was.sample, length, wishes },
    switches: switches.map(given => in_order(given)) else was.switches,
  }

  reply = changed.book(now, room.is_quiet)
  if reply != "OK" { return reply }
  if was.slept_refusal(now, today) is some(refusal) { return refusal }
  self = changed
  "OK"
}

fn Desk.cancel(edit self, door: Door, worker: Worker, today: SmallDay?) -> Text {
  if not @rooms.has(door) { return "ERR no_such_room" }
  at = @booking(door, worker) else return "ERR not_booked"
  if @bookings[at].slept_refusal(none, today) is some(refusal) { return refusal }
  _ = @bookings.remove(at)
  "OK"
}

fn Desk.purge(edit self, door: Door, cutoff: Int) -> Text {
  if not @rooms.has(door) { return "ERR no_such_room" }
  if cutoff - @server_date >= 2 { return "ERR future today={date(@server_date)}" }
  kept = @bookings.filter(booking => {
    not booking.names(door)
      or booking.sample.start + booking.sample.length >= cutoff
      or @rooms.any(
        (other, room) => model.held_days(booking.nights_in(other), room.cleaning)[cutoff..]
          .has(true)
      )
  })

  removed = @bookings.size - kept.size
  @bookings = kept
  "OK removed={removed}"
}

fn Desk.find(self, is_night: Bool, nights: [Bool]) -> Text {
  var free = List<Text>(), partial = List<((Int, Int), Text)>()
  for door in Door.all {
    room = @rooms.get(door) else continue
    if room.is_quiet != is_night { continue }
    guests = @guests(door)
    (day, name) = first_clash(nights, guests, room.cleaning) else {
      free.push(door.name)
      continue
    }

    // The stay is cut shorter and shorter, until it fits.
    var shorter = copy nights, lost = 0
    while first_clash(shorter, guests, room.cleaning) is not none {
      lost = shorter.find_last_where(is_slept => is_slept) else panic("no nights can't clash")
      shorter[lost] = false
    }

    through = if shorter.has(true) { date(lost - 1) } else { "none" }
    partial.push(
      ((-lost, -day), "PARTIAL room={door.name} through={through} clash={date(day)} with={name}")
    )
  }

  if not free.is_empty() { return "FREE count={free.size} rooms={free.join(",")}" }
  partial.min().map(fit => fit.1) else "NONE"
}

fn Desk.fits(self, door: Door, run: (Int, Int)) -> Bool {
  nights = List.filled_by(model.calendar_days, day => run.0 <= day <= run.1)
  first_clash(nights, @guests(door), @rooms[door].cleaning) is none
}

fn Desk.plan(
  self,
  worker: Worker,
  is_night: Bool,
  sample: Sample,
  was: Booking?,
  today: SmallDay?,
) -> Text {
  doors = Door.all.filter(
    door => @rooms.get(door)?.is_quiet == is_night and @booking(door, worker) is none
  )
  if doors.is_empty() { return "NONE" }
  stays = model.stays(sample.nights())
  if stays.first_where(run => not doors.any(door => @fits(door, run))) is some((first, last)) {
    return "NOFIT nights={date(first)}..{date(last)}"
  }

  var given: List<Door?> = List.filled(stays.size, none)
  for i, run in stays {
    if was is some(booking) and @fits(booking.door_on(run.0), run) {
      given[i] = booking.door_on(run.0)
    } else if was is some(booking) and not booking.sample.nights()[run.1..].has(true) {
      break  // It ends after the present last night, so no later stay keeps a room.
    }
  }

  while given.find_where(door => door is none) is some(earliest) {
    var best = doors[0], most = 0
    for door in doors {
      var count = 0
      while earliest + count < stays.size
          and given[earliest + count] is none
          and @fits(door, stays[earliest + count]) {
        count += 1
      }

      if count > most { (best, most) = (door, count) }
    }

    for i in earliest..earliest + most { given[i] = best }
  }

  rooms = given.filter_map(door => door)
  first_door = was?.door else rooms.first() else doors[0]
  var switches = List<(Int, Door)>(), current = first_door
  for i, door in rooms {
    if door != current { switches.push((stays[i].0, door)) }
    current = door
  }

  now = Booking { door: first_door, worker, sample, switches }
  if was is some(booking) and booking.slept_refusal(now, today) is some(refusal) { return refusal }
  "PLAN room={first_door.name} {changes_field(switches)}"
}

fn Desk.replan(
  self,
  door: Door,
  worker: Worker,
  length: SmallDay,
  wishes: [SampleException; 4],
  today: SmallDay?,
) -> Text {
  room = @rooms.get(door) else return "ERR no_such_room"
  var rest = copy self
  was = rest.bookings.remove(@booking(door, worker) else return "ERR not_booked")
  rest.plan(worker, room.is_quiet, Sample { ..was.sample, length, wishes }, was, today)
}

// Books a day worker with a plan's `room=FIRST changes=LIST`, and returns the first room.
pub fn Desk.book_plan(edit self, worker: Worker, sample: Sample, fields: Str) -> Door {
  door = Door.all.first_where(each => fields.starts_with("room={each.name} "))
    else panic("it has a room")
  var switches = List<(Int, Door)>()
  for day in 0..model.calendar_days {
    for other in Door.all {
      if fields.contains("{date(day)}:{other.name}") { switches.push((day, other)) }
    }
  }

  expect @book(Booking { door, worker, sample, switches }, false) == "OK"
  door
}

// Tries each room for each stay, and returns the fewest changes of any way to book a worker who has
// no other booking. Every room has to be in the right wing.
pub fn Desk.fewest_changes(self, sample: Sample) -> Int? {
  // For each room, the fewest changes that leave the worker in it.
  var fewest = Door.all.map(door => (door, 0))
  for run in model.stays(sample.nights()) {
    fewest = Door.all
      .filter(door => @fits(door, run))
      .filter_map(
        door => (
          door,
          try fewest.map(((last, count)) => if last == door { count } else { count + 1 }).min(),
        )
      )
  }

  fewest.map(way => way.1).min()
}

// Returns a SHOW for each door and each booking, with its reply.
pub fn Desk.lookups(self) -> List<(Text, Text)> {
  var lookups = List<(Text, Text)>()
  for door in Door.all {
    request = "SHOW room={door.name}"
    room = @rooms.get(door) else {
      lookups.push((request, "ERR no_such_room"))
      continue
    }

    guests = @guests(door)
    workers = guests.map(guest => Text(guest.worker.name)).sorted().join(",")
    lookups.push(
      (request, "OK wing={wing(room.is_quiet)} cleaning={room.cleaning} workers={workers}")
    )
    for booking in @bookings.filter(each => each.names(door)) {
      var reply = "OK {stay(room.is_quiet, booking.sample)}"
      if not booking.switches.is_empty() {
        reply.add(" room={booking.door.name} {changes_field(booking.switches)}")
      }

      lookups.push(("{request} worker={booking.worker.name}", reply))
    }
  }

  lookups
}
