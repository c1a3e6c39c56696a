// A searchable audit trail. NOTES.md lists the rules that must always hold, and README.md says what
// checks each of them.
import cores
import keys
import settings
import system
import server/config
import server/http
import server/rules
import server/saved_state
import server/saved_state_disk
import ./api_keys
import ./declaring
import ./history { History }
import ./reading
import ./receipts
import ./recording
import ./sensitive
import ./state { State, change, database }

// Only a recorded report changes what a record's next report is compared with, and nothing alters
// that ahead of the report. `State.rules` runs at the end of every change to the store, so this
// covers every route.
claim before State.rules(was, now, _) inside saved_state.Database.write, change {
  now.history.only_reports_moved_latest(was.history)
}

// One application may post for every customer, with an idempotency key on each post.
const store_options = saved_state.Options {
  max_idempotency_keys_per_caller: system.no_limit,
  idempotency_key_ttl: receipts.retry_period,
  max_change_bytes: 128 << 20,  // for the largest post (recording.stet)
}

fn add_routes(edit router: http.Router<Text>) {
  api_keys.add_routes(edit router)
  sensitive.add_routes(edit router)
  declaring.add_routes(edit router)
  recording.add_routes(edit router)
  reading.add_routes(edit router)
  router.health("/healthz", () => true)
}

fn operator_token() -> keys.Key {
  token = Keys.get("OPERATOR_TOKEN") else fail settings.invalid("OPERATOR_TOKEN", "is required")
  if not keys.has_min_size(token, 16) {
    fail settings.invalid("OPERATOR_TOKEN", "must have at least 16 bytes")
  }

  token
}

// The first start on an older release's data reads every entry. If it's cut short, the next goes
// on.
fn complete_timeline() {
  while change(rules.no_caller(), (state, _) => state.history.extend_timeline()) {}
}

fn main() {
  system.private_file_modes()  // so that this machine's other users can't read what it saves
  host = settings.host("HOST") else "127.0.0.1"
  port = settings.port("PORT") else 8080
  operator = operator_token()
  http_config = http.Config { max_body: 65_536, staff_role: api_keys.operator_rank }

  // Check the settings first, since opening the data may upgrade it, and that can't be undone.
  http_config.validate(host)
  with saved_state.Store = saved_state_disk.open(database, store_options) {
    saved_state_disk.run_engine(complete_timeline)
    cores.each(config.core_count(port), _ => {
      http.serve(
        host,
        port,
        http_config,
        request => api_keys.sign_in(request, operator),
        http.coded_errors,
        add_routes,
        store: database.upkeep(),
      )
    })
  }
}
