// Who may connect, and what each of them may do.
import net
import settings
import server/auth_throttle
import server/config
import ./protocol { Command }
import ./rejection { Rejection }

pub type Role = manager | crew

// Someone who has signed in, by the name of their token.
pub data Member { name: Text, role: Role }

pub type Staff { managers: config.Tokens, crews: config.Tokens }

pub fn Staff.from_env() -> Staff {
  managers = config.tokens_from_env("MANAGER_TOKENS")
  crews = if settings.has("CREW_TOKENS") {
    config.tokens_from_env("CREW_TOKENS")
  } else {
    config.empty_tokens()
  }

  if crews.overlaps(managers) {
    fail settings.invalid("CREW_TOKENS", "has a manager's token")
  }

  Staff { managers, crews }
}

pub fn Staff.sign_in(self, socket: net.Conn, token: Str) -> Member {
  if auth_throttle.verify_token_text(socket, token, @managers) is :valid(name) {
    return Member { name, role: :manager }
  }

  match auth_throttle.verify_token_text(socket, token, @crews) {
    :valid(name) => Member { name, role: :crew }
    :invalid => fail Rejection.login
    :try_later => fail Rejection.busy
  }
}

// Anyone who has signed in may read. A field crew may also enter and remove gaugings.
pub fn Role.may_run(self, command: Command) -> Bool {
  self is :manager or command is :enter_gauging(_, _, _) | :remove(:gauging(_, _))
}
