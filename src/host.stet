// The machine that a client runs on. It holds the client's session, and keeps track of its retries
// and of what the report will say about it.
import ./client { Client }
import ./messages { Request }
import ./session { Action, Observation, Session }
import ./terms { ClientId, RowId }

// The moment that a transaction ended on its deciding row or on one that had its write, and whose
// message ended it.
pub data Resolution { row: RowId, by: ClientId, time: Duration }

// Once a session is over, the report only needs what it observed.
pub type Application = running(Session) | over(List<Observation>, ProofOnly<Session>)

pub type Host {
  pub readonly application: Application,
  pub readonly resolutions: List<Resolution> = [],  // Of this client's transaction, in order.
  pub readonly crashed_at: Duration? = none,
  pub readonly awaited: Request? = none,
  pub readonly attempts: Int = 0,  // How often `awaited` has been sent.
  pub readonly timer: Int = 0,     // Only the latest retry timer counts.
}
  claim if @application is :over(observations, session) { observations == session.observations }

pub fn Host.new(take session: Session) -> Host { Host { application: :running(session) } }

// The session as it is, or as it was when it ended.
pub spec fn Host.session(self) -> Session {
  match @application {
    :running(session) => session
    :over(_, session) => session
  }
}

pub fn Host.observations(self) -> [Observation] {
  claim result == @session().observations

  match @application {
    :running(session) => session.observations
    :over(observations, _) => observations
  }
}

// Gives the session what its client has been told, and returns what it wants next. Returns none if
// the session is over.
pub fn Host.advance(edit self, client: Client) -> Action? {
  claim if (old self).session().is_scanned_from(client.scans) {
    @session().is_scanned_from(client.scans)
  }

  :running(session) = edit @application else return none

  // At most one of these is new. The session ignores a read or a scan that it already has.
  if client.reads.last() is some(read) { session.learn(read) }
  if client.scans.last() is some(scan) { session.learn_scan(scan) }

  action = session.advance()
  if action is :commit(_) | :stop { @end_session() }
  action
}

// Counts an attempt at the request, if there is one. Any earlier retry timer no longer counts.
pub fn Host.wait_for(edit self, request: Request?) {
  @attempts = if request == @awaited { @attempts + 1 } else { 1 }
  @awaited = request
  @timer += 1
}

pub fn Host.add_resolution(edit self, take resolution: Resolution) { @resolutions.push(resolution) }

pub fn Host.crash(edit self, now: Duration) {
  @crashed_at = now
  @end_session()
}

fn Host.end_session(edit self) {
  claim identical(@session(), (old self).session())

  if @application is :running(session) {
    @application = :over(session.observations, proof_only(session))
  }
}
