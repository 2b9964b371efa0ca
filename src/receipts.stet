// The replies to recent commands. A datagram can arrive twice, or long after it was sent, and a
// repeat gets the first reply without being run. Refusals are kept too, or a late copy of a refused
// booking could take a room that has since come free.
import sha256
import server/store
import ./names { Name }

const max_receipts = 100_000

// A terminal's name, and the id that it chose.
pub type RequestKey = (Text, Name)

data Receipt { request_hash: [u8; 32], reply: Text }
data Issued { key: RequestKey }

pub type Receipts {
  by_key: store.Table<RequestKey, Receipt> = store.Table(),
  by_number: store.Table<Int, Issued> = store.Table(),
  issued: Int = 0,
}

pub Receipts is store.Tables

// Each number that's in use belongs to a receipt of its own.
pub spec fn Receipts.is_valid(self) -> Bool {
  every number: Int {
    if @by_number.row(number) is some(entry) {
      number < @issued and @knows(entry.key) and every other: Int {
        if @by_number.row(other) is some(other_entry) and other_entry.key == entry.key {
          other == number
        }
      }
    }
  }
}

pub spec fn Receipts.knows(self, key: RequestKey) -> Bool { @by_key.row(key) is not none }

pub spec fn Receipts.holds(self, key: RequestKey, request: [u8], reply: Str) -> Bool {
  @by_key.row(key) is some(receipt)
    and receipt.request_hash == sha256.sha256(request)
    and receipt.reply == reply
}

pub spec fn Receipts.ends_with(self, key: RequestKey) -> Bool {
  @by_number.row(@issued - 1) is some(entry) and entry.key == key
}

// After one more has been added, each receipt that's still among the last `count` is as it was.
pub spec fn Receipts.keeps_last(self, count: Int, was: Receipts) -> Bool {
  @issued == was.issued + 1 and every number: Int {
    if was.by_number.row(number) is some(entry) and number >= @issued - count {
      identical(@by_number.row(number), some(entry))
        and identical(@by_key.row(entry.key), was.by_key.row(entry.key))
    }
  }
}

pub fn Receipts.new() -> Receipts { Receipts {} }

// Returns none if the key is new.
pub fn Receipts.reply_to_repeat(self, key: RequestKey, request: [u8]) -> Text? {
  receipt = try @by_key.get(key)
  if receipt.request_hash == sha256.sha256(request) { receipt.reply } else { "ERR id_reused" }
}

// The key has to be new. This forgets the oldest receipt once there are more than `limit`.
pub fn Receipts.add(
  edit self,
  key: RequestKey,
  request: [u8],
  reply: Str,
  limit: Int = max_receipts,
) {
  spec was = old self
  claim if was.is_valid() and not was.knows(key) and limit > 0 {
    @is_valid() and @holds(key, request, reply) and @ends_with(key) and @keeps_last(limit, was)
  }

  @by_key.insert(key, Receipt { request_hash: sha256.sha256(request), reply })
  @by_number.insert(@issued, Issued { key })
  if @by_number.get(@issued - limit) is some(oldest) {
    @by_key.remove(oldest.key)
    @by_number.remove(@issued - limit)
  }

  @issued += 1
}
