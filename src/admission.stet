// Who may join the club: those who give its code, or anyone if it has none.
import settings
import sha256

const min_code_chars = 12

// No other module can read the code, and a Secret can't be logged, sent or saved.
pub type Admission { code: settings.Secret? }

pub fn from_settings() -> Admission {
  // The settings module takes an empty variable for one that isn't set, which would open the club.
  if Env.get_hidden("JOIN_CODE") is none { return Admission { code: none } }

  if settings.secret("JOIN_CODE") is some(code) and code.expose().char_count() >= min_code_chars {
    return Admission { code }
  }

  fail settings.invalid("JOIN_CODE", "must have at least {min_code_chars} characters")
}

pub fn Admission.admits(self, given: Str?) -> Bool {
  claim result
    == if @code is some(code) { given is some(text) and text == code.expose() } else { true }

  code = @code else return true
  given is some(text) and sha256.constant_time_eq(text, code.expose())
}
