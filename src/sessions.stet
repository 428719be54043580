// Refuses a request whose session or key has ended since it signed in, as by a change of password.
// That may be long ago, if the client was slow or had to wait its turn.
//
// Which check a route needs:
// - To change the tables, none. The store checks the caller inside every change.
// - To read the tables, `read`, or `read_with_key` if the route takes API keys.
// - To read accounts, sessions or keys, `read_members`.
// - To go on sending what it read earlier, `check_download`, which `downloads.send_batch` calls.
import error
import server/http { Request, SignedIn }
import server/members { Members }
import server/rules
import ./state { database, State }

// The session is checked *after* the read. If it hasn't ended by then, the password hadn't changed
// when the read began. A failure is held back too, since a 404 tells of a deletion. This refuses
// every API key.
pub inline fn read<T: Copy + Owned>(
  caller: SignedIn<Text>,
  request: Request,
  look: fn(State) -> T fails error.Error,
) -> T {
  found = database.read(request, look) catch e {
    require_session(database.members(), caller)
    fail e
  }

  require_session(database.members(), caller)
  found
}

// Only a change can check that a key hasn't ended, so this reads in one that edits nothing. Other
// changes wait for it, so keep `look` short.
pub inline fn read_with_key<T: Copy + Owned>(
  caller: SignedIn<Text>,
  look: fn(State) -> T fails error.Error,
) -> T {
  database.change(rules.caller(caller), (state, _) => look(state))
}

pub fn read_members(caller: SignedIn<Text>) -> Frozen<Members> {
  everyone = database.members()
  require_session(everyone, caller)
  everyone
}

// The library only checks a stream every 30 s, in which a thief could get the whole sheet.
pub fn check_download(edit to: http.BodyWriter) {
  if to.still_signed_in() is not :yes { fail ended() }
}

fn require_session(everyone: Members, caller: SignedIn<Text>) {
  live = everyone.list_sessions(rules.caller(caller))
  if not live.any(session => session.is_current) { fail ended() }
}

fn ended() -> error.Error { error.new(401, "the session has ended") }
