// Why a request was rejected. The client gets "ERR", the case's name and its explanation.
pub table Rejection | explanation: Str {
  unknown_command   | "that isn't a command"
  bad_arguments     | "those aren't the arguments that the command takes"
  bad_name          | "a name is 1 to 128 letters, digits and - _ . /"
  bad_note          | "a note is PITCH:TICKS, with a pitch of 0 to 127 and 1 to 1000000 ticks"
  bad_melody        | "a melody has 1 to 10000 notes"
  bad_number        | "a number is malformed or out of range"
  bad_mode          | "the mode is interval, contour or rhythm"
  bad_phrase        | "a phrase has 2 to 64 notes"
  bad_tolerance     | "the tolerance is 0 to 8, and has to leave two of the phrase's notes unaltered"
  no_session        | "this connection has no such session"
  no_melody         | "that version of the corpus has no such melody"
  no_set            | "no set has that name"
  no_version        | "the corpus hasn't reached that version"
  not_a_match       | "only a match of this session's search can be an example"
  not_selected      | "that melody isn't one of the session's examples"
  too_many_examples | "a session may have 256 examples"
  has_phrase        | "a match of this session's search can't be a control"
  ruled_out         | "a veto or an avoided set rules out the tunes of these melodies:"
  in_use            | "that tune is one of the session's examples or pinned controls"
  not_chosen        | "the session has no such choice to take back"
  too_many_choices  | "a session may have 500 vetoes and avoid 50 sets"
  no_examples       | "select an example first"
  no_controls       | "too few similar melodies lack the phrase, which leaves these without a control:"
  controls_needed   | "ask for controls first, and again whenever the examples change"
  name_taken        | "something different already has that name"
  too_many_sessions | "a connection may have 8 sessions open"
  busy              | "the work wasn't finished in time, so try later or ask for less"
  full              | "the server has no room for that"
  line_too_long     | "a line has at most 256 KiB"
  unfinished_line   | "the last line had no newline, so it wasn't run"
  idle              | "the connection was silent for 2 hours"
  out_of_memory     | "the server ran out of memory, and a change may or may not have been saved"
  not_saved         | "the change couldn't be saved, so send it again later"
  maybe_saved       | "the change may not have been saved, so send it again later"
}
