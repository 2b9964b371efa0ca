// The replies to recent commands. A datagram can arrive twice, or long after it was sent, and a
// repeat gets the first reply without being run. Refusals are kept too, or a late copy of a refused
// booking could take a room that has since come free.
//
// A receipt is kept by its token, since a terminal's name can change between starts.
import sha256
import server/store
import ./names { Name }

const max_receipts = 100_000

// `names` gives the name of each listed token's terminal, by the token's hash.
pub data Sender { token_hash: Text, terminal: Text, names: read Map<Text, Text> }

// A receipt's owner, and the id that was sent. The owner is a token's hash, or in data from before
// receipts were kept by token, a terminal's name.
pub type RequestKey = (Text, Name)

// `terminal` is the name that the token had then. It's none in that older data.
pub data Receipt { request_hash: [u8; 32], reply: Text, terminal: Text? = none }

data Issued { key: RequestKey }
data ReceiptIndexes { id: store.Index<Name> }

ReceiptIndexes is store.Indexes<RequestKey, Receipt> {
  fn add_keys(edit self, key: RequestKey, _receipt: Receipt) { @id.add(key.1) }
}

pub type Receipts {
  by_key: store.Table<RequestKey, Receipt, store.InMemory, ReceiptIndexes> = store.Table(),
  by_number: store.Table<Int, Issued> = store.Table(),
  issued: Int = 0,
}

pub Receipts is store.Tables

pub fn Receipts.new() -> Receipts { Receipts {} }

// Who has used an id before, if it was the sender's token or terminal.
pub type EarlierUse = by_token(Receipt) | by_terminal(Receipt) | unused

// ## What they mean

// Each number that's in use belongs to a receipt of its own.
pub spec fn Receipts.is_valid(self) -> Bool {
  every number: Int {
    if @by_number.row(number) is some(entry) {
      number < @issued and @knows(entry.key) and every other: Int {
        if @by_number.row(other) is some(other_entry) and other_entry.key == entry.key {
          other == number
        }
      }
    }
  }
}

pub spec fn Receipts.knows(self, key: RequestKey) -> Bool { @by_key.row(key) is not none }

// That receipt was issued for that request.
pub spec fn Receipts.is_for(self, key: RequestKey, request: [u8]) -> Bool {
  @by_key.row(key) is some(receipt) and receipt.request_hash == sha256.sha256(request)
}

// That receipt gives its own request the first reply, and refuses any other.
pub spec fn Receipts.answers(self, key: RequestKey, request: [u8], reply: Str) -> Bool {
  @by_key.row(key) is some(receipt)
    and if @is_for(key, request) { reply == receipt.reply } else { reply == "ERR id_reused" }
}

// That owner's receipt for the id is one of the sender's terminal's.
pub spec fn Receipts.shares(self, sender: Sender, owner: Text, id: Name) -> Bool {
  @by_key.row((owner, id)) is some(receipt) and match (sender.names.get(owner), receipt.terminal) {
    (some(listed_as), _) => listed_as == sender.terminal
    (none, some(saved_as)) => saved_as == sender.terminal
    (none, none) => owner == sender.terminal
  }
}

pub spec fn Receipts.ends_with(self, key: RequestKey) -> Bool {
  @by_number.row(@issued - 1) is some(entry) and entry.key == key
}

// After one more has been added, each receipt that's still among the last `count` is as it was.
pub spec fn Receipts.keeps_last(self, count: Int, was: Receipts) -> Bool {
  @issued == was.issued + 1 and every number: Int {
    if was.by_number.row(number) is some(entry) and number >= @issued - count {
      identical(@by_number.row(number), some(entry))
        and identical(@by_key.row(entry.key), was.by_key.row(entry.key))
    }
  }
}

// ## Looking one up

pub fn Receipts.earlier_use(self, sender: Sender, id: Name) -> EarlierUse {
  if @by_key.get((sender.token_hash, id)) is some(own) { return :by_token(own) }
  if @shared_receipt(sender, id) is some(shared) { :by_terminal(shared) } else { :unused }
}

fn Receipts.shared_receipt(self, sender: Sender, id: Name) -> Receipt? {
  claim (result is none) == not any owner: Text { @shares(sender, owner, id) }
  claim if result is some(found) {
    any owner: Text {
      @shares(sender, owner, id) and identical(@by_key.row((owner, id)), some(found))
    }
  }

  for row in @by_key.all_with_key(it => it.id, id) {
    (owner, _) = row.key()
    if row.value().belongs_to_terminal(owner, sender) { return row.value() }
  }

  none
}

fn Receipt.belongs_to_terminal(self, owner: Str, sender: Sender) -> Bool {
  // It goes with its token, to whichever terminal has that now.
  if sender.names.get(owner) is some(listed_as) { return listed_as == sender.terminal }

  // If the token is no longer in TOKENS, it stays with the name that the token had.
  if @terminal is some(saved_as) { return saved_as == sender.terminal }

  // It's from the older data, so its owner is a terminal's name.
  owner == sender.terminal
}

pub fn Receipt.reply_to(self, request: [u8]) -> Text {
  if @request_hash == sha256.sha256(request) { @reply } else { "ERR id_reused" }
}

// ## Adding one

pub fn Receipt.new(request: [u8], reply: Str) -> Receipt {
  Receipt { request_hash: sha256.sha256(request), reply }
}

// Saves it as the token's own, so the id has to be new to the token.
pub fn Receipts.add(
  edit self,
  sender: Sender,
  id: Name,
  take receipt: Receipt,
  limit: Int = max_receipts,
) {
  @insert((sender.token_hash, id), Receipt { ..receipt, terminal: sender.terminal }, limit)
}

// This forgets the oldest receipt once there are more than `limit`.
fn Receipts.insert(edit self, key: RequestKey, receipt: Receipt, limit: Int) {
  spec was = old self
  claim if was.is_valid() and not was.knows(key) and limit > 0 {
    @is_valid()
      and identical(@by_key.row(key), some(receipt))
      and @ends_with(key)
      and @keeps_last(limit, was)
  }

  @by_key.insert(key, receipt)
  @by_number.insert(@issued, Issued { key })
  if @by_number.get(@issued - limit) is some(oldest) {
    @by_key.remove(oldest.key)
    @by_number.remove(@issued - limit)
  }

  @issued += 1
}
