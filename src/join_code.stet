// The code that keeps strangers out, if whoever runs the service has set one.
import settings
import sha256

const min_bytes = 16

// Without a secret, the league is open to anyone.
pub type JoinCode { secret: settings.Secret? }

pub fn from_settings() -> JoinCode {
  // The league is open only if there's no such setting, and a code is never a short one.
  claim if succeeds {
    if result.secret is some(code) {
      last settings.secret returned some(given)
        and identical(given, code)
        and code.expose().exact_bytes().size >= 16
    } else {
      last settings.secret returned none
        and last Env.names returned names
        and not names.has("JOIN_CODE")
    }
  }

  secret = settings.secret("JOIN_CODE")

  // `settings` takes an empty variable for one that isn't set, which would let anyone in.
  if secret is none and not Env.names().has("JOIN_CODE") { return JoinCode { secret: none } }
  if secret is some(code) and code.expose().exact_bytes().size >= min_bytes {
    return JoinCode { secret }
  }

  fail settings.invalid("JOIN_CODE", "must be at least {min_bytes} bytes")
}

pub fn JoinCode.admits(self, sent: Str?) -> Bool {
  claim result
    == if @secret is some(code) {
      sent is some(text) and text.bytes == code.expose().exact_bytes()
    } else {
      true
    }

  code = @secret else return true
  sha256.constant_time_eq(code.expose().exact_bytes(), sent else return false)
}
