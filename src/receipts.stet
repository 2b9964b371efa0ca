// The replies to recent commands. A datagram can arrive twice, or long after it was sent, and a
// repeat gets the first reply without being run. Refusals are kept too, or a late copy of a refused
// booking could take a room that has since come free.
import sha256
import server/store
import ./names { Name }

const max_receipts = 100_000

// A terminal's name, and the id that it chose.
pub type RequestKey = (Text, Name)

data Receipt { request_hash: [u8; 32], reply: Text }
data Issued { key: RequestKey }

pub type Receipts {
  by_key: store.Table<RequestKey, Receipt> = store.Table(),
  by_number: store.Table<Int, Issued> = store.Table(),
  issued: Int = 0,
}

pub Receipts is store.Tables

pub fn Receipts.new() -> Receipts { Receipts {} }

// Returns none if the key is new.
pub fn Receipts.reply_to_repeat(self, key: RequestKey, request: [u8]) -> Text? {
  receipt = try @by_key.get(key)
  if receipt.request_hash == sha256.sha256(request) { receipt.reply } else { "ERR id_reused" }
}

// The key has to be new. This forgets the oldest receipt once there are more than `limit`.
pub fn Receipts.add(
  edit self,
  key: RequestKey,
  request: [u8],
  reply: Str,
  limit: Int = max_receipts,
) {
  @by_key.insert(key, Receipt { request_hash: sha256.sha256(request), reply })
  @by_number.insert(@issued, Issued { key })
  if @by_number.get(@issued - limit) is some(oldest) {
    @by_key.remove(oldest.key)
    @by_number.remove(@issued - limit)
  }

  @issued += 1
}
