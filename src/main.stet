// Converts the onboard clock readings in a spacecraft's telemetry to UTC. AGENTS.md says what's in
// each file.
//
// What must never happen, and what stops it:
// - A packet is converted through the wrong point, or gets a time though its fine counter is out of
//   range. The claims on `Correlation.convert` refuse that, as does `later_points_have_no_effect`.
// - A leap second reads as the next day. See `correlation.leap_second_is_kept` and
//   `leaps.rounding_keeps_leap_second`.
// - Time runs backward within a segment. See `correlation.time_never_runs_back` and
//   `leaps.rounding_keeps_order`.
// - `digits` changes any cell but a packet's time, or nine digits change a time. The claims on
//   `spreadsheet.row_for` and `LeapTable.round` refuse that.
// - A row shows something other than its packet's conversion, or a download misses a point. The
//   claims in spreadsheet.stet and on `stored_points.calibration` refuse that.
// - A download that broke off looks whole. The claims on each `download` and `send_rows`, and in
//   `downloads.send`, keep a failure from being hidden.
// - A point that's set aside affects a packet. `stored_points.calibration` claims to give just the
//   points in use, and see `sound_points.set_aside_is_as_deleted`.
// - A tolerance changes a time, or a later point changes a status. A `Correlation` has no
//   tolerance, and see `tolerance.later_points_change_no_status`.
// - The report calls a point `ok` though the tolerance never judged it. The claims on
//   `report.findings` refuse that.
// - A range is set aside or restored in part. Each is one change, and `setting_aside.mark` claims
//   to cover the whole range.
// - Points in use contradict each other, or a point the leap second table, so that downloads fail.
//   `State.rules` refuses that, with point_order.stet, and proves that every route keeps
//   sound_points.stet's facts true.
// - A packet is lost, repeated or moved. The claims in packets.stet, forms.stet, uploads.stet and
//   stored_uploads.stet refuse that.
// - A form is accepted though a second part under its file's name was dropped. A claim on
//   `forms.read_file` refuses that.
// - A file is kept in part, or twice. `State.rules` and the index of uploads refuse that.
// - Someone reads another analyst's data. access.stet's claims refuse that, whichever route tries.
// - Someone changes another analyst's data. `State.rules` refuses that, whichever route tries.
// - One analyst's slow uploads or downloads take the memory that the others need. transfers.stet
//   limits them, and the claims below make each streaming route get a slot.
// - A stranger makes an account while JOIN_CODE is set. The claims below, on `accounts.join` and on
//   `joining.Policy.admits` refuse that.
// - A thief keeps their access after the password is changed. `members.new_password` ends every
//   session and key, and the store checks the caller again inside each change. sessions.stet
//   checks after each read, and package.stet leaves a route no other way to read the tables. A
//   download also checks before each batch, as the claims below and on `downloads.send_batch` say.

import cores
import settings
import system
import server/account
import server/auth
import server/config
import server/http
import server/members
import server/private_rows
import server/saved_state
import server/saved_state_disk
import server/slots
import ./access
import ./accounts
import ./clocks
import ./downloads
import ./joining
import ./keys
import ./leap_seconds
import ./points
import ./report
import ./setting_aside
import ./spreadsheet
import ./state { database }
import ./uploads

// A saved row can only be read for its owner, once they've signed in or in a change that's made
// for them. That takes this claim and those in src/access.stet.
// - It trusts sign-in, and doesn't cover another program that opens the same data.
// - It doesn't follow a row's contents once they're read. Nor does it hide keys, counts or what's
//   in an index, and `==` can confirm an exact guess.
claim never uses private_rows.read_as except [access.viewer_for, access.writer_for]

// A handler that streams keeps its memory for as long as its client likes. So whichever route does
// that, it first has to get one of a limited number of slots, as from `transfers.in_turn`.
claim before http.Stream.next_chunk(_, _) inside slots.run_when_free { true }
claim before http.Stream.each_chunk(_, _, _) inside slots.run_when_free { true }
claim before http.Stream.send_with(_, _, _) inside slots.run_when_free { true }

// A download's rows go through `downloads.send_batch`, which checks its session first.
claim never uses http.BodyWriter.add except [downloads.send_batch]

// Only `accounts.join`, which checks the code, makes an account. Each of the library's sign-ups
// with a password goes through the first of these.
claim never uses account.sign_up_with_rules except [accounts.join]
claim never uses members.add_account

fn add_routes(edit router: http.Router<Text>) {
  accounts.add_routes(edit router)
  keys.add_routes(edit router)
  clocks.add_routes(edit router)
  leap_seconds.add_routes(edit router)
  points.add_routes(edit router)
  setting_aside.add_routes(edit router)
  report.add_routes(edit router)
  uploads.add_routes(edit router)
  spreadsheet.add_routes(edit router)
  router.health("/healthz", () => true)
}

fn sign_in(request: http.SignInRequest) -> auth.SignIn<Text> {
  members.identify_caller(request, database.members())
}

// HOSTS lists the names that the server answers to, DATA is the folder for its data, and JOIN_CODE
// is what a new analyst has to send.
fn main() {
  system.private_file_modes()  // so that this machine's other users can't read what it saves
  host = settings.host("HOST") else "127.0.0.1"
  port = settings.port("PORT") else 8080
  join_policy = joining.Policy.from_settings()

  http_config = http.Config {
    max_body: 65_536,
    // The log shows these for each write, so they mustn't be secrets.
    logged_params: ["clock", "id"],
  }

  // Check the settings first, since opening the data may upgrade it, and that can't be undone.
  http_config.validate(host)
  with saved_state.Store = saved_state_disk.open(database),
      settings.Given = settings.give(join_policy) {
    // Up to four cores serve requests. They share what's provided above, and each has its own
    // copy of anything that's created inside this call.
    cores.each(config.core_count(port), _ => {
      http.serve(
        host,
        port,
        http_config,
        sign_in,
        http.coded_errors,
        add_routes,
        store: database.upkeep(),
      )
    })
  }
}
