// The tunes and searches that several files of scenes share.
import ./client { send_all }

pub const search_jacques = "SEARCH interval 1 60:2 62:2 64:2 60:2"
pub const search_rise = "SEARCH interval 0 60:1 62:1 64:1"
pub const scale = "60:1 62:1 64:1 65:1 67:1"

// Loads versions 1 to 5. The first two melodies have the start of Frère Jacques.
pub fn load_tunes(connection: Str) {
  send_all(connection, [
    "LOAD minor 57:1 59:1 60:1 57:1 57:2",
    "LOAD jacques 55:4 67:1 69:1 71:1 67:1",
    "LOAD drone 48:2 48:2 48:2 48:2 51:2",
    "LOAD bugle 60:1 72:1 67:2 79:1 72:3",
    "LOAD signal 70:1 70:1",
  ])
}
