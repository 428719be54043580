// Signing up, logging in, logging out and changing a password.
import error
import settings
import unicode
import server/account
import server/http { Anyone, NoLimit, Request, Response, SignedIn }
import server/members
import server/verbs { Verbs }
import ./joining
import ./state { database }

pub fn add_routes(edit router: http.Router<Text>) {
  router.write("POST /logout", log_out)

  // These hash a password, so they get a longer time limit.
  router.with(members.slow, group => {
    group.write("POST /join", join)
    group.write("POST /login", log_in)
    group.write("POST /password", change_password)
  })
}

// server/members limits these two itself.
fn join(_: Anyone<NoLimit>, request: Request) -> Response {
  claim before account.sign_up_with_rules(_, _, _, _, _) {
    last joining.Policy.admits returned true
  }

  // A body or a `code` that can't be read is no code.
  code = account.text_if_sent(request, "code") catch error.Error { status: 400 | 415, .. } { none }

  // This comes first, or a 409 would tell a stranger which names are taken.
  if not settings.Given<joining.Policy>.get().admits(code) {
    fail error.forbidden("joining needs the right code", code: "bad_code")
  }

  members.sign_up_by_name(request, database)
}

fn log_in(_: Anyone<NoLimit>, request: Request) -> Response {
  members.log_in_by_name(request, database)
}

// This ends all of the analyst's sessions and keys, in the change that saves the password. A new
// session is added to the response as "token".
fn change_password(caller: SignedIn<Text>, request: Request) -> Response {
  present = account.password_if_sent(request)
  new = account.password_in(request, "new_password")

  // Joining refuses a password that's the analyst's name, but the library's change doesn't. A
  // password that has a NUL can't be read as text, and is no name.
  typed = account.text_in(request, "new_password") catch error.Error { status: 400, .. } { "" }
  members.new_password(request, caller, present, new, database, (_, member) => {
    error.check(
      without_case(typed) != without_case(member.name),
      "the password can't be the name that you sign in with",
      code: "bad_password",
    )

    member.to_response()
  })
}

// This is how joining compares the two, which differs a little from `unicode.name_key`.
fn without_case(text: Str) -> Text {
  var folded = ""
  for letter in unicode.nfc(unicode.trim(text)).chars {
    folded.push_char(unicode.lower_char(unicode.upper_char(letter)))
  }

  folded.replace("ß", "ss")
}

fn log_out(caller: SignedIn<Text>, request: Request) -> Response {
  members.log_out(request, caller, database)
}
