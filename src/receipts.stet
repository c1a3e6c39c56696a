// Recognizes a retry of a post, whichever API key it comes with and however its URL is spelled. The
// server library only does so for the same API key and the same spelling.
import sha256 { Sha256 }
import server/saved_state { Tx }
import server/store
import ./access { Writer }
import ./history { Added }

// For this long after a post, the same one under the same idempotency key is a retry.
pub const retry_period = 24h

// Stands for a post's idempotency key and its body. Two applications may choose the same
// idempotency key, so that alone doesn't make a retry.
pub type Fingerprint = [u8; 32]

pub fn fingerprint(idempotency_key: Str, body: [u8]) -> Fingerprint {
  var hash = Sha256()
  hash.add("{idempotency_key}\n")  // A header can't have a line break of its own.
  hash.digest_with(body)
}

// `senders` has the ids of the API keys that have sent the post, or none if it's from a release
// that didn't save those.
pub data Receipt { at: Moment, added: Added, senders: List<Text>? = none }

pub fn Receipt.may_have_come_from(self, key_id: Str) -> Bool {
  match @senders {
    some(senders) => senders.has(key_id)

    // Any API key may have sent it, and refusing a true retry would make a recorded post look lost.
    none => true
  }
}

// By customer and fingerprint. A receipt is much smaller than its entry, and is kept as long.
pub type Receipts { rows: store.Table<(Text, Fingerprint), Receipt, store.OnDisk> = store.Table() }

pub Receipts is store.Tables

pub fn Receipts.new() -> Receipts { Receipts {} }

// Returns the first post's receipt, if this one is a retry.
pub fn Receipts.find(self, writer: Writer, post: Fingerprint, now: Moment) -> Receipt? {
  receipt = try @rows.get((writer.customer, post))
  if now - receipt.at < retry_period { receipt } else { none }
}

pub fn Receipts.keep(edit self, writer: Writer, post: Fingerprint, added: Added, tx: Tx) {
  @rows.put((writer.customer, post), Receipt { at: tx.now, added, senders: [tx.user_id] })
}

// Saves a receipt again, with the API key that has just retried its post among its senders.
pub fn Receipts.add_sender(
  edit self,
  writer: Writer,
  post: Fingerprint,
  take receipt: Receipt,
  tx: Tx,
) {
  if edit receipt.senders is some(senders) { senders.push_unique(tx.user_id) }
  @rows.put((writer.customer, post), receipt)
}
