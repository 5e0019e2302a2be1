// The sessions that one connection has open. No other connection can see them.
import ./rejection { Rejection }
import ./session { Session }

const max_open_sessions = 8

// Sessions are numbered from 1, and a number isn't used again after its session is closed.
pub type Desk { sessions: Map<Int, Session> = Map(), last_number: Int = 0 }
  claim every number, _ in @sessions { number <= @last_number }

pub spec fn Desk.opened(self, number: Int) -> Session? { @sessions.get(number) }

pub fn Desk.new() -> Desk { Desk {} }

// `start` is called only if there's room, since a search is costly.
pub fn Desk.open(edit self, start: fn() -> Session fails Rejection) -> Int {
  if @sessions.size >= max_open_sessions { fail Rejection.too_many_sessions }
  session = start()
  @last_number += 1
  @sessions[@last_number] = session
  @last_number
}

pub fn Desk.session(edit self, number: Int) -> edit Session fails Rejection {
  edit session = @sessions.get(number) else fail Rejection.no_session
  session
}

pub fn Desk.close(edit self, number: Int) {
  if @sessions.swap_remove(number) is none { fail Rejection.no_session }
}
