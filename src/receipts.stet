// Recognizes a retry of a post, whichever key it comes with and however its URL is spelled. The
// server library only does so for the same key and the same spelling.
import sha256 { Sha256 }
import server/saved_state { Tx }
import server/store
import ./access { Writer }
import ./history { Added }

// For this long after a post, the same one under the same idempotency key is a retry.
pub const retry_period = 24h

// Stands for a post's idempotency key and its body. Two applications may choose the same
// idempotency key, so that alone doesn't make a retry.
pub type Fingerprint = [u8; 32]

pub fn fingerprint(idempotency_key: Str, body: [u8]) -> Fingerprint {
  var hash = Sha256()
  hash.add("{idempotency_key}\n")  // A header can't have a line break of its own.
  hash.digest_with(body)
}

// `senders` has the ids of the keys that have sent the post. An older release didn't save those.
data Receipt { at: Moment, added: Added, senders: List<Text>? = none }

// By customer and fingerprint. A receipt is much smaller than its entry, and is kept as long.
pub type Receipts { rows: store.Table<(Text, Fingerprint), Receipt, store.OnDisk> = store.Table() }

pub Receipts is store.Tables

pub fn Receipts.new() -> Receipts { Receipts {} }

fn Receipts.find(self, writer: Writer, post: Fingerprint, now: Moment) -> Receipt? {
  receipt = try @rows.get((writer.customer, post))
  if now - receipt.at < retry_period { receipt } else { none }
}

// If this post is a retry, notes who sent it, and returns what the first one added.
pub fn Receipts.retry(edit self, writer: Writer, post: Fingerprint, tx: Tx) -> Added? {
  var receipt = try @find(writer, post, tx.now)
  if edit receipt.senders is some(senders) { senders.push_unique(tx.user_id) }
  @rows.put((writer.customer, post), receipt)
  receipt.added
}

// Returns what the first post added, if this one is a retry that the same key has sent before.
pub fn Receipts.own_retry(self, writer: Writer, post: Fingerprint, tx: Tx) -> Added? {
  receipt = try @find(writer, post, tx.now)
  if receipt.senders is some(senders) and not senders.has(tx.user_id) { return none }
  receipt.added
}

pub fn Receipts.keep(edit self, writer: Writer, post: Fingerprint, added: Added, tx: Tx) {
  @rows.put((writer.customer, post), Receipt { at: tx.now, added, senders: [tx.user_id] })
}
