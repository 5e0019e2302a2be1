// Why a request was rejected. The client gets "ERR", the case's name and its explanation.
pub table Rejection | explanation: Str {
  unknown_command   | "that isn't a command"
  bad_arguments     | "those aren't the arguments that the command takes"
  bad_name          | "a name is 1 to 128 letters, digits and - _ . /"
  bad_note          | "a note is PITCH:TICKS, with a pitch of 0 to 127 and 1 to 1000000 ticks"
  bad_melody        | "a melody has 1 to 10000 notes"
  bad_number        | "a number is malformed or out of range"
  no_melody         | "that version of the corpus has no such melody"
  no_version        | "the corpus hasn't reached that version"
  name_taken        | "something different already has that name"
  full              | "the server has no room for that"
  line_too_long     | "a line has at most 256 KiB"
  not_saved         | "the change couldn't be saved, so send it again later"
  maybe_saved       | "the change may not have been saved, so send it again later"
}
