// The replies to recent commands. A datagram can arrive twice, or long after it was sent, and a
// repeat gets the first reply without being run. Refusals are kept too, or a late copy of a refused
// booking could take a room that has since come free.
//
// A receipt is kept by its token, since a terminal's name can change between starts.
import sha256
import server/store
import ./names { Name }

const max_receipts = 100_000

// `names` gives the name of each listed token's terminal, by the token's hash.
pub data Sender { token_hash: Text, terminal: Text, names: read Map<Text, Text> }

// A token's hash, and the id that was sent with it.
pub type RequestKey = (Text, Name)

// `terminal` is the name that the token had then. A receipt from before they were kept by token has
// none, and has that name in its key, in place of a hash.
data Receipt { request_hash: [u8; 32], reply: Text, terminal: Text? = none }
data Issued { key: RequestKey }
data ReceiptIndexes { id: store.Index<Name> }

ReceiptIndexes is store.Indexes<RequestKey, Receipt> {
  fn add_keys(edit self, key: RequestKey, _receipt: Receipt) { @id.add(key.1) }
}

pub type Receipts {
  by_key: store.Table<RequestKey, Receipt, store.InMemory, ReceiptIndexes> = store.Table(),
  by_number: store.Table<Int, Issued> = store.Table(),
  issued: Int = 0,
}

pub Receipts is store.Tables

// Each number that's in use belongs to a receipt of its own.
pub spec fn Receipts.is_valid(self) -> Bool {
  every number: Int {
    if @by_number.row(number) is some(entry) {
      number < @issued and @knows(entry.key) and every other: Int {
        if @by_number.row(other) is some(other_entry) and other_entry.key == entry.key {
          other == number
        }
      }
    }
  }
}

pub spec fn Receipts.knows(self, key: RequestKey) -> Bool { @by_key.row(key) is not none }

pub spec fn Receipts.holds(self, key: RequestKey, request: [u8], reply: Str) -> Bool {
  @by_key.row(key) is some(receipt)
    and receipt.request_hash == sha256.sha256(request)
    and receipt.reply == reply
}

pub spec fn Receipts.answers(self, key: RequestKey, request: [u8], reply: Str) -> Bool {
  @by_key.row(key) is some(receipt)
    and if receipt.request_hash == sha256.sha256(request) {
      reply == receipt.reply
    } else {
      reply == "ERR id_reused"
    }
}

// The receipt is one of the sender's terminal's. It goes with its token for as long as that's
// listed, and otherwise with the name that it was saved under.
pub spec fn Receipts.shares(self, sender: Sender, key: RequestKey) -> Bool {
  @by_key.row(key) is some(receipt) and match sender.names.get(key.0) {
    some(name) => name == sender.terminal
    none => (receipt.terminal else key.0) == sender.terminal
  }
}

pub spec fn Receipts.ends_with(self, key: RequestKey) -> Bool {
  @by_number.row(@issued - 1) is some(entry) and entry.key == key
}

// After one more has been added, each receipt that's still among the last `count` is as it was.
pub spec fn Receipts.keeps_last(self, count: Int, was: Receipts) -> Bool {
  @issued == was.issued + 1 and every number: Int {
    if was.by_number.row(number) is some(entry) and number >= @issued - count {
      identical(@by_number.row(number), some(entry))
        and identical(@by_key.row(entry.key), was.by_key.row(entry.key))
    }
  }
}

pub fn Receipts.new() -> Receipts { Receipts {} }

// Returns none if the id is new to both the token and its terminal.
pub fn Receipts.reply_to_repeat(edit self, sender: Sender, id: Name, request: [u8]) -> Text? {
  key = (sender.token_hash, id)
  if @by_key.get(key) is some(own) { return own.reply_to(request) }
  shared = try @shared_receipt(sender, id)

  // This token gets a copy, since by the next start the two may be different terminals'.
  @insert(key, Receipt { ..shared, terminal: sender.terminal }, max_receipts)
  shared.reply_to(request)
}

fn Receipt.reply_to(self, request: [u8]) -> Text {
  if @request_hash == sha256.sha256(request) { @reply } else { "ERR id_reused" }
}

fn Receipts.shared_receipt(self, sender: Sender, id: Name) -> Receipt? {
  claim (result is none) == not any other: Text { @shares(sender, (other, id)) }
  claim if result is some(found) {
    any other: Text {
      @shares(sender, (other, id)) and identical(@by_key.row((other, id)), some(found))
    }
  }

  for row in @by_key.all_with_key(it => it.id, id) {
    (key, receipt) = (row.key(), row.value())
    if (sender.names.get(key.0) else receipt.terminal else key.0) == sender.terminal {
      return receipt
    }
  }

  none
}

// The id has to be new to the token.
pub fn Receipts.add(
  edit self,
  sender: Sender,
  id: Name,
  request: [u8],
  reply: Str,
  limit: Int = max_receipts,
) {
  receipt = Receipt { request_hash: sha256.sha256(request), reply, terminal: sender.terminal }
  @insert((sender.token_hash, id), receipt, limit)
}

// This forgets the oldest receipt once there are more than `limit`.
fn Receipts.insert(edit self, key: RequestKey, receipt: Receipt, limit: Int) {
  spec was = old self
  claim if was.is_valid() and not was.knows(key) and limit > 0 {
    @is_valid()
      and identical(@by_key.row(key), some(receipt))
      and @ends_with(key)
      and @keeps_last(limit, was)
  }

  @by_key.insert(key, receipt)
  @by_number.insert(@issued, Issued { key })
  if @by_number.get(@issued - limit) is some(oldest) {
    @by_key.remove(oldest.key)
    @by_number.remove(@issued - limit)
  }

  @issued += 1
}
