// Who may join the club: those who give its code, or anyone if it has none.
import settings
import sha256

// No other module can read the code, and a Secret can't be logged, sent or saved.
pub type Admission { code: settings.Secret? }

pub fn from_settings() -> Admission { Admission { code: settings.secret("JOIN_CODE") } }

pub fn Admission.admits(self, given: Str?) -> Bool {
  claim result
    == if @code is some(code) { given is some(text) and text == code.expose() } else { true }

  code = @code else return true
  given is some(text) and sha256.constant_time_eq(text, code.expose())
}
