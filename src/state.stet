// The stored data, and the rules that every change to it follows.
import error
import server/saved_state { Tx }
import server/store
import ./api_keys { Key, KeyIndexes }
import ./history { History }
import ./receipts { Receipts }

pub type State {
  pub keys: store.Table<Text, Key, store.InMemory, KeyIndexes> = store.Table(),  // by id
  pub history: History = History(),
  pub receipts: Receipts = Receipts(),
}

pub State is store.Tables

pub const database = saved_state.Database<State>.new()

// Makes any change but a route's own `database.write`. The claim in main.stet has to name where
// each change begins, and its proof can't start from the library's `change`.
pub fn change<T: Copy + Owned>(by: any saved_state.Author, make: saved_state.Edit<State, T>) -> T {
  database.change(by, make)
}

pub State is saved_state.Stored {
  fn rules(before: State, after: State, edit tx: Tx) {
    // A new table won't compile until it's listed here.
    State { keys, history, receipts: _ } = after

    kept_entries = tx.keeps_rule(
      "an entry is never altered or removed",
      history.keeps_entries_of(before.history),
    )
    proved require kept_entries

    kept_order = tx.keeps_rule("a new entry goes at the end", history.only_extends(before.history))
    proved require kept_order

    if not tx.skips_proof {
      proved require if before.history.is_valid() { history.is_valid() }
      proved require if before.history.is_on_timeline() { history.is_on_timeline() }
      proved require history.groups.keeps_groups_of(before.history.groups)
      proved require history.remembers_lists_of(before.history)
      proved require history.explains_latest_since(before.history)
    }

    by_operator = tx.role >= api_keys.operator_rank
    kept_keys = tx.keeps_rule(
      "only the operator issues and revokes keys",
      keys.all_changes(before.keys, (_, _, _) => by_operator),
    )

    proved require kept_keys

    kept_marks = tx.keeps_rule(
      "only the operator says what's sensitive",
      history.marks.all_changes(before.history.marks, (_, _, _) => by_operator),
    )
    proved require kept_marks

    kept_declarations = tx.keeps_rule(
      "only the operator declares lists",
      history.declarations.all_changes(before.history.declarations, (_, _, _) => by_operator)
        and history.former_lists.all_changes(before.history.former_lists, (_, _, _) => by_operator),
    )
    proved require kept_declarations
  }

  // A key can be revoked after its request has signed in.
  fn check_caller(self, user: saved_state.AppUser, _now: Moment) {
    if user.key_hash is not none and not @keys.has(user.id) {
      fail error.new(401, code: "key_revoked")
    }
  }
}

pub proof fn new_history_is_valid() {
  claim State {}.history.is_valid() and State {}.history.is_on_timeline()
}
