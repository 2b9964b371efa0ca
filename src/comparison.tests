// Compares the program with desk.tests' plain model. The model itself calls none of the program.
import ./camp { send }
import ./desk { AnyDate, Desk, Door, Step, Switches, Worker }
import ./model { Sample, SmallCleaning }
import ./state { State }

// Takes the step in the model and through `ask`, and returns the reply.
pub fn expect_step_agrees(edit expected: Desk, step: Step, ask: fn(Str) -> Text) -> Text {
  reply = ask(expected.request(step))
  expect expected.take_step(step).has(reply)
  reply
}

// Every room and booking is shown as the model has it, though exceptions may come in any order.
pub fn expect_camp_agrees(expected: Desk, ask: fn(Str) -> Text) {
  for (request, reply) in expected.lookups() { expect words_of(ask(request)) == words_of(reply) }
}

fn words_of(reply: Str) -> Set<Text> { Set.of(reply.words().map(word => Text(word))) }

// A State beside the model. With no server, this tries many more steps than a scene can.
pub data Comparison { state: State, expected: Desk, server_date: AnyDate }

// It begins with three ordinary rooms.
pub fn Comparison.new(
  cleanings: [SmallCleaning; 3],
  server_date: AnyDate = desk.last_date,
) -> Comparison {
  var comparison = Comparison { state: State.new(), expected: Desk.new(server_date), server_date }
  for i, door in Door.all { _ = comparison.take_step(:set_up(door, false, cleanings[i])) }

  comparison
}

pub fn Comparison.take_step(edit self, step: Step) -> Text {
  expect_step_agrees(edit @expected, step, request => send(edit @state, request, @server_date))
}

// Steps that are drawn freely would seldom meet a booking if the camp began empty.
pub type Bookings = [(Door, Worker, Sample, Switches); 8]

// Tries the bookings and then the steps, and compares the camp that they leave.
pub fn expect_run_agrees(
  cleanings: [SmallCleaning; 3],
  bookings: Bookings,
  steps: [Step],
  server_date: AnyDate = desk.last_date,
) {
  var both = Comparison(cleanings, server_date)
  for (door, worker, sample, switches) in bookings {
    _ = both.take_step(:book(door, worker, false, sample, switches))
  }

  for step in steps { _ = both.take_step(step) }

  expect_camp_agrees(both.expected, request => send(edit both.state, request))
}
