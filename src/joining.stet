// Who may make an account: anyone, or if the operator has set JOIN_CODE, those who send it.
import settings
import sha256

const min_code_chars = 16

// A Secret can't be logged or put in a reply, and package.stet lets only this module expose one.
pub type Policy { code: settings.Secret? }

pub fn Policy.from_settings() -> Policy {
  claim if succeeds {
    if result.code is some(code) {
      code.expose().char_count() >= 16
    } else {
      last Env.names returned names and not names.has("JOIN_CODE")
    }
  }

  code = settings.secret("JOIN_CODE") else {
    // `settings` takes an empty variable for one that isn't set, which here would let anyone in.
    if Env.names().has("JOIN_CODE") { fail too_short() }
    return Policy { code: none }
  }

  if code.expose().char_count() < min_code_chars { fail too_short() }
  Policy { code }
}

fn too_short() -> settings.Invalid {
  settings.invalid("JOIN_CODE", "must have at least {min_code_chars} characters")
}

pub fn Policy.admits(self, sent: Text?) -> Bool {
  claim result
    == if @code is some(code) {
      sent is some(text) and text.bytes == code.expose().bytes
    } else {
      true
    }

  code = @code else return true
  sent is some(text) and sha256.constant_time_eq(text, code.expose().bytes)
}
