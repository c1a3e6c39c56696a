// Recognizes a retry of a post, whichever key it comes with. The server library only does so for
// the key that sent the first one, and an application's key may be replaced between the two.
import sha256 { Sha256 }
import server/store
import ./access { Writer }
import ./history { Added }

// For this long after a post, the same one under the same idempotency key is a retry.
pub const retry_period = 24h

// Stands for a post's idempotency key and its body. Two applications may choose the same
// idempotency key, so that alone doesn't make a retry.
pub type Fingerprint = [u8; 32]

pub fn fingerprint(idempotency_key: Str, body: [u8]) -> Fingerprint {
  var hash = Sha256()
  hash.add("{idempotency_key}\n")  // A header can't have a line break of its own.
  hash.digest_with(body)
}

data Receipt { at: Moment, added: Added }

// By customer and fingerprint. A receipt is much smaller than its entry, and is kept as long.
pub type Receipts { rows: store.Table<(Text, Fingerprint), Receipt, store.OnDisk> = store.Table() }

pub Receipts is store.Tables

pub fn Receipts.new() -> Receipts { Receipts {} }

// Returns what the first post added, if this one is a retry.
pub fn Receipts.find(self, writer: Writer, post: Fingerprint, now: Moment) -> Added? {
  receipt = try @rows.get((writer.customer, post))
  if now - receipt.at < retry_period { receipt.added } else { none }
}

pub fn Receipts.keep(edit self, writer: Writer, post: Fingerprint, added: Added, now: Moment) {
  @rows.put((writer.customer, post), Receipt { at: now, added })
}
