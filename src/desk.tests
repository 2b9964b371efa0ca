// A plain model of the whole server, written from README.md. It keeps its bookings in one list,
// compares them on model.tests' calendar, and says what each request and its reply look like.
import time
import ./model { Sample, SampleException, SmallCleaning, SmallDay }

// There are few rooms and workers, so that steps often meet.
pub type Door = a | b
pub type Worker = ann | bob | cy

pub type Step =
  | set_up(Door, is_quiet: Bool, SmallCleaning)
  | remove(Door)
  | book(Door, Worker, is_night: Bool, Sample)
  // The booking gets this length, and these exceptions in place of its own.
  | amend(Door, Worker, length: SmallDay, wishes: [SampleException; 4])
  | cancel(Door, Worker)
  | find(is_night: Bool, Sample)

data Setup { is_quiet: Bool, cleaning: Int }
data Booking { door: Door, worker: Worker, sample: Sample }

pub type Desk { rooms: Map<Door, Setup> = Map(), bookings: List<Booking> = [] }

pub fn Desk.new() -> Desk { Desk {} }

// ## Requests

fn date(day: Int) -> Text { "{time.Date.from_day_number(day)}" }

fn shift(is_night: Bool) -> Str {
  if is_night { "night" } else { "day" }
}

fn wing(is_quiet: Bool) -> Str {
  if is_quiet { "quiet" } else { "ordinary" }
}

fn exception_words(sample: Sample) -> List<Text> {
  sample.exceptions().map(exception => match exception {
    :leave(span) => "leave={date(span.first)}..{date(span.last)}"
    :extra(span) => "extra={date(span.first)}..{date(span.last)}"
    :move(trip, span) => "move={date(trip)}:{date(span.first)}..{date(span.last)}"
  })
}

fn stay(is_night: Bool, sample: Sample) -> Text {
  dates = "start={date(sample.start)} end={date(sample.start + sample.length)}"
  "shift={shift(is_night)} cycle={sample.on}/{sample.off} {dates} {exception_words(sample).join(" ")}"
}

// Names only what differs.
fn changes(was: Sample, now: Sample) -> Text {
  (before, after) = (exception_words(was), exception_words(now))
  var words = after.filter(word => not before.has(word))
  for word in before {
    if not after.has(word) { words.push("undo-{word}") }
  }

  if now.length != was.length { words.push("end={date(now.start + now.length)}") }
  words.join(" ")
}

pub fn Desk.request(self, step: Step) -> Text {
  match step {
    :set_up(door, is_quiet, cleaning) =>
      "ROOM room={door.name} wing={wing(is_quiet)} cleaning={cleaning}"
    :remove(door) => "REMOVE room={door.name}"
    :book(door, worker, is_night, sample) =>
      "BOOK room={door.name} worker={worker.name} {stay(is_night, sample)}"
    :amend(door, worker, length, wishes) => {
      words = @booking(door, worker).map(at => {
        was = @bookings[at].sample
        changes(was, Sample { ..was, length, wishes })
      })

      "AMEND room={door.name} worker={worker.name} {words else ""}"
    }
    :cancel(door, worker) => "CANCEL room={door.name} worker={worker.name}"
    :find(is_night, sample) => "FIND {stay(is_night, sample)}"
  }
}

// ## Replies

fn Desk.booking(self, door: Door, worker: Worker) -> Int? {
  try @bookings.find_where(booking => booking.door == door and booking.worker == worker)
}

fn Desk.guests(self, door: Door) -> List<Booking> {
  @bookings.filter(booking => booking.door == door)
}

// Returns the day, and whom it's with.
fn first_clash(nights: [Bool], guests: [Booking], cleaning: Int) -> (Int, Text)? {
  guests
    .filter_map(
      guest => (
        try model.first_shared_day(nights, guest.sample.nights(), cleaning),
        Text(guest.worker.name),
      )
    )
    .min()
}

// Takes the step, and returns the replies that would be right. There's more than one only if a
// longer cleaning time makes occupants clash, since any of them may be named.
pub fn Desk.take_step(edit self, step: Step) -> List<Text> {
  match step {
    :set_up(door, is_quiet, cleaning) => @set_up(door, Setup { is_quiet, cleaning })
    :remove(door) => [@remove(door)]
    :book(door, worker, is_night, sample) => [@book(Booking { door, worker, sample }, is_night)]
    :amend(door, worker, length, wishes) => [@amend(door, worker, length, wishes)]
    :cancel(door, worker) => [@cancel(door, worker)]
    :find(is_night, sample) => [@find(is_night, sample.nights())]
  }
}

fn Desk.set_up(edit self, door: Door, setup: Setup) -> List<Text> {
  guests = @guests(door)
  if not guests.is_empty() and @rooms.get(door)?.is_quiet != setup.is_quiet {
    return ["ERR wrong_wing"]
  }

  held = guests.map(guest => model.held_days(guest.sample.nights(), setup.cleaning))
  for day in 0..model.calendar_days {
    var refusals = List<Text>()
    for i, guest in guests {
      if held[i][day] {
        refusals.push("ERR clash date={date(day)} with={guest.worker.name}")
      }
    }

    if refusals.size > 1 { return refusals }
  }

  @rooms[door] = setup
  ["OK"]
}

fn Desk.remove(edit self, door: Door) -> Text {
  if not @rooms.has(door) { return "ERR no_such_room" }
  if not @guests(door).is_empty() { return "ERR occupied" }
  @rooms.swap_remove(door)
  "OK"
}

fn Desk.book(edit self, booking: Booking, is_night: Bool) -> Text {
  room = @rooms.get(booking.door) else return "ERR no_such_room"
  if @booking(booking.door, booking.worker) is not none { return "ERR already_booked" }
  if room.is_quiet != is_night { return "ERR wrong_wing" }
  if first_clash(booking.sample.nights(), @guests(booking.door), room.cleaning)
      is some((day, name)) {
    return "ERR clash date={date(day)} with={name}"
  }

  @bookings.push(booking)
  "OK"
}

fn Desk.amend(
  edit self,
  door: Door,
  worker: Worker,
  length: SmallDay,
  wishes: [SampleException; 4],
) -> Text {
  room = @rooms.get(door) else return "ERR no_such_room"
  at = @booking(door, worker) else return "ERR not_booked"
  sample = Sample { ..@bookings[at].sample, length, wishes }
  others = @guests(door).filter(guest => guest.worker != worker)
  if first_clash(sample.nights(), others, room.cleaning) is some((day, name)) {
    return "ERR clash date={date(day)} with={name}"
  }

  @bookings[at].sample = sample
  "OK"
}

fn Desk.cancel(edit self, door: Door, worker: Worker) -> Text {
  if not @rooms.has(door) { return "ERR no_such_room" }
  _ = @bookings.remove(@booking(door, worker) else return "ERR not_booked")
  "OK"
}

fn Desk.find(self, is_night: Bool, nights: [Bool]) -> Text {
  var free = List<Text>(), partial = List<((Int, Int), Text)>()
  for door in Door.all {
    room = @rooms.get(door) else continue
    if room.is_quiet != is_night { continue }
    guests = @guests(door)
    (day, name) = first_clash(nights, guests, room.cleaning) else {
      free.push(door.name)
      continue
    }

    // The stay is cut shorter and shorter, until it fits.
    var shorter = copy nights, lost = 0
    while first_clash(shorter, guests, room.cleaning) is not none {
      lost = shorter.find_last_where(is_slept => is_slept) else panic("no nights can't clash")
      shorter[lost] = false
    }

    through = if shorter.has(true) { date(lost - 1) } else { "none" }
    partial.push(
      ((-lost, -day), "PARTIAL room={door.name} through={through} clash={date(day)} with={name}")
    )
  }

  if not free.is_empty() { return "FREE count={free.size} rooms={free.join(",")}" }
  partial.min().map(fit => fit.1) else "NONE"
}

// Returns a SHOW for each door and each booking, with its reply.
pub fn Desk.lookups(self) -> List<(Text, Text)> {
  var lookups = List<(Text, Text)>()
  for door in Door.all {
    request = "SHOW room={door.name}"
    room = @rooms.get(door) else {
      lookups.push((request, "ERR no_such_room"))
      continue
    }

    guests = @guests(door)
    workers = guests.map(guest => Text(guest.worker.name)).sorted().join(",")
    lookups.push(
      (request, "OK wing={wing(room.is_quiet)} cleaning={room.cleaning} workers={workers}")
    )
    for guest in guests {
      lookups.push(
        ("{request} worker={guest.worker.name}", "OK {stay(room.is_quiet, guest.sample)}")
      )
    }
  }

  lookups
}
