// Why a request was rejected. The client gets "ERR", the case's name and the message.
pub table Rejection | message: Str {
  unknown           | "that isn't a command, or it has the wrong number of words"
  login             | "begin with LOGIN and a valid token"
  busy              | "try again later"
  forbidden         | "only a manager may do that"
  bad_name          | "a name is 1 to 32 lower-case letters, digits and hyphens"
  full              | "there's no room for another"
}

pub fn Rejection.reply(self) -> Text { "ERR {@name} {@message}" }
