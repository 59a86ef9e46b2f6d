// Mishaps that a scenario aims at one client.
import ./messages { Request }
import ./terms { RowId, Segment }

// A request's kind, as a scenario names it.
pub type Kind = begin | read | scan | write | stamp | consult | commit | rollback | finish

pub type Effect =
  | crash_before
  | crash_after  // The request is sent, but the client never hears the reply.
  | delay(Duration)
  | repeat(Duration)  // A second copy arrives this much later.

// Applies to each request of this kind, including retries. If it names a row, or a tag to scan, it
// applies to that one alone.
pub data Fault { effect: Effect, kind: Kind, row: RowId? = none, tag: Segment? = none }

pub table kind_of(request: Request) -> Kind {
  :oracle(:begin)                    => :begin
  :oracle(:stamp(_))                 => :stamp
  :row(_, :read(_))                  => :read
  :row(_, :read_past(_, _))          => :read
  :scan(_, _)                        => :scan
  :row(_, :write(_, _))              => :write
  :row(_, :consult(_))               => :consult
  :row(_, :consult_to_pass(_, _))    => :consult
  :row(_, :decide(_, :committed(_))) => :commit
  :row(_, :decide(_, :rolled_back))  => :rollback
  :row(_, :finish(_, _))             => :finish
}

pub fn effects_on(request: Request, faults: [Fault]) -> List<Effect> {
  faults.filter(fault => fault.applies_to(request)).map(fault => fault.effect)
}

fn Fault.applies_to(self, request: Request) -> Bool {
  if @kind != kind_of(request) { return false }
  if @tag is some(named) { return request is :scan(tag, _) and tag == named }
  wanted = @row else return true
  request is :row(row, _) and row == wanted
}
