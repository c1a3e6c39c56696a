// What the parts' tests share.
pub fn a_gap(previous: Int) -> Entry {
  cause: entries.Cause = :gap(Gap { previous, since: Moment.epoch() })
  Entry { at: Moment.epoch(), record: Record { type: "a", id: "b" }, cause, changes: [] }
}
