// README.md's steps for cutting a roster short, followed to the letter.
import ./dates { Day, Span }
import ./roster { Contract, Exception, Roster }

// The roster to send with BOOK.
pub fn for_partial_fit(whole: Roster, through: Day) -> Roster {
  exceptions = exceptions_up_to(through, whole)
  if through < whole.contract.start {
    night = first_night_of(whole)
    return Roster(Contract { on: 1, off: 0, start: night, end: night }, exceptions)
  }

  Roster(Contract { ..whole.contract, end: min(whole.contract.end, through) }, exceptions)
}

// The fields to send with AMEND.
pub fn for_leaving(whole: Roster, last: Day) -> Text {
  start = whole.contract.start
  var exceptions = exceptions_up_to(last, whole), end = min(whole.contract.end, last)
  if last < start {
    end = start
    exceptions.push(:leave(Span { first: start, last: start }))
  }

  undone = whole.exceptions.filter(exception => not exceptions.has(exception))
  added = exceptions.filter(exception => not whole.exceptions.has(exception))
  words =
    undone.map(exception => "undo-{field(exception)}") + added.map(exception => field(exception))
  "end={dates.text(end)} {words.join(" ")}"
}

fn exceptions_up_to(last: Day, whole: Roster) -> List<Exception> {
  night = first_night_of(whole)
  whole.exceptions.filter_map(exception => match exception {
    :leave(_) => exception
    :extra(nights) => Exception.extra(try up_to(last, nights))
    :move(trip, nights) if trip > last => Exception.extra(try up_to(last, nights))
    :move(trip, nights) =>
      Exception.move(trip, up_to(last, nights) else Span { first: night, last: night })
  })
}

fn up_to(last: Day, nights: Span) -> Span? {
  if nights.first <= last { Span { ..nights, last: min(nights.last, last) } } else { none }
}

fn first_night_of(whole: Roster) -> Day { whole.first_night() else panic("some of it is kept") }

fn field(exception: Exception) -> Text {
  match exception {
    :leave(nights) => "leave={nights.text()}"
    :extra(nights) => "extra={nights.text()}"
    :move(trip, nights) => "move={dates.text(trip)}:{nights.text()}"
  }
}
