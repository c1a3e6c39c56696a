// Who may do what. The history can only be read with a Reader and added to with a Writer, and only
// this module can make those.
import error
import server/http { SignedIn }
import server/saved_state { Tx }
import ./api_keys { Key, every_customer }
import ./state { State }

// Permission to read one customer's history.
pub check Reader { pub readonly customer: Text, pub readonly is_auditor: Bool }

// Permission to count one customer's entries by actor.
pub check Auditor { pub readonly reader: Reader }

// Permission to add to one customer's history.
pub check Writer { pub readonly customer: Text }

pub fn reader(state: State, caller: SignedIn<Text>, customer: Str) -> Reader {
  spec held = state.keys.row(caller.id)
  claim succeeds
    == (held is some(key) and key.role is :administrator | :auditor and is_for(key, customer))
  claim if succeeds {
    result.customer == customer and result.is_auditor == (held?.role == :auditor)
  }

  match key_for(state, caller.id, customer).role {
    :administrator => Reader { customer, is_auditor: false }
    :auditor => Reader { customer, is_auditor: true }
    :application => fail error.forbidden("An application can't read entries.", code: "wrong_role")
  }
}

pub fn Reader.as_auditor(self) -> Auditor {
  claim succeeds == @is_auditor
  claim if succeeds { result.reader == self }

  if not @is_auditor {
    fail error.forbidden("Only an auditor can count entries by actor.", code: "wrong_role")
  }

  Auditor { reader: self }
}

pub fn writer(state: State, tx: Tx, customer: Str) -> Writer {
  spec held = state.keys.row(tx.user_id)
  claim succeeds == (held is some(key) and key.role is :application and is_for(key, customer))
  claim if succeeds { result.customer == customer }

  match key_for(state, tx.user_id, customer).role {
    :application => Writer { customer }
    :administrator | :auditor => {
      fail error.forbidden("Only an application can post entries.", code: "wrong_role")
    }
  }
}

// This never looks at the history, so a refusal doesn't show whether the customer has one.
fn key_for(state: State, id: Str, customer: Str) -> Key {
  key = state.keys.get(id) else fail error.forbidden("This needs a key.", code: "wrong_role")
  if key.customer != customer and key.customer != every_customer {
    fail error.forbidden("This key is for another customer.", code: "wrong_customer")
  }

  key
}

spec fn is_for(key: Key, customer: Str) -> Bool {
  key.customer == customer or (key.customer == "*" and key.role is not :administrator)
}
