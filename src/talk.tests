import system { FakeDisk, FakeEnv }
import server/saved_state
import ./camp { eight_six, from }

with Fs, Disk, FileInfo, FileControl = FakeDisk.new(), Env = FakeEnv.new()
with saved_state.Store = database.open_in("data")

// Each kind of search, with its reply once Ann has A1 for the year before.
const searches: List<(Text, Text)> = [
  ("FIND {eight_six}", "FREE count=1 rooms=A1"),
  ("PLAN worker=bob {eight_six}", "PLAN room=A1 changes=none"),
  ("REPLAN room=A1 worker=ann", "PLAN room=A1 changes=none"),
]

fn set_up_camp() {
  expect answer(from("desk"), "s1", "ROOM room=A1 wing=ordinary cleaning=1") == "OK"
  expect answer(from("desk"), "s2", "BOOK room=A1 worker=ann {eight_six.replace("2027", "2026")}")
    == "OK"
}

// Work takes no simulated time, so a deadline that has already passed stands in for a slow search.
test "a search that runs out of time says so, and not that there's no room" {
  (search, found) = each(searches)
  set_up_camp()
  expect tasks.limit_waits(0s, () => answer(from("desk"), "r2", search)) == "ERR busy"
  expect answer(from("desk"), "r2", search) == found
}

test "with 256 searches under way, only another search is turned away" {
  (search, found) = each(searches)
  under_way = each(255, 256)
  _ = tasks.all(
    () => tasks.map_index(under_way, _ => slots.try_run(search_slots, "", () => tasks.sleep(1m))),
    () => {
      _ = tasks.sleep(1s)
      set_up_camp()
      expect answer(from("desk"), "r2", "ROOMS") == "OK count=1 rooms=A1"
      expect answer(from("desk"), "r3", search) == if under_way < 256 { found } else { "ERR busy" }
    },
  )

  expect answer(from("desk"), "r3", search) == found
}

test "any names that a room can have are listed back" (rooms: List<Name>) {
  for i, room in rooms {
    expect answer(from("desk"), "r{i}", "ROOM room={room} wing=quiet cleaning=0") == "OK"
  }

  listed = Set.of(rooms).keys().sorted()
  expect answer(from("desk"), "q", "ROOMS")
    .starts_with("OK count={listed.size} rooms={listed.first_items(25).join(",")}")
}

test "a token under 16 bytes gets no reply, even if it's listed" {
  Env.vars["TOKENS"] = "weak:0123456789abcde"
  terminals = Terminals { tokens: config.tokens_from_env("TOKENS"), names: Map() }
  expect reply_to("0123456789abcde r1 ROOMS", terminals) is none
}

type Spaces = Int where 1 <= it <= 3

test "a token and an id get a reply to that id, however they're spaced and whatever follows" (
  spaces: Spaces,
  id: Name,
  body: List<u8>?,
) {
  token = "0123456789abcdef"
  Env.vars["TOKENS"] = "desk:{token}"
  gap = " ".repeat(spaces)
  var datagram = concat([token, gap, id])
  if body is some(bytes) { datagram.append(concat([gap, bytes])) }
  datagram.extend(each("", "\n", "\r\n"))

  expect reply_to(datagram, token_list.read()) is some(reply) and reply.starts_with("{id} ")
}
