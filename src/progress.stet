// Why a crashed client holds nobody up for good. The program doesn't call this. It plays a network
// that has stopped going wrong, so that there's a run to make a claim about.
part of cluster

// Once a leftover is a lease old, whoever has met it removes it in two round trips, with no help
// from its holder.
pub fn clear_leftover(edit cluster: Cluster, client: ClientId, met: Obstacle, now: Duration) {
  require client < cluster.clients.size, cluster.clients[client].obstacle == met
  require now - met.lock.since >= cluster.clients[client].lease
  claim cluster.clients[client].obstacle is none
  claim outcome_of(cluster.record(met.row, met.lock.holder)) is not none
  claim outcome_of(cluster.record(met.row, met.lock.holder)) == cluster.outcome(met.lock.holder)

  round_trip(edit cluster, client, met, now)
  if copy cluster.clients[client].obstacle is some(rest) {
    round_trip(edit cluster, client, rest, now)
  }
}

// The first one gets a verdict, and the second takes it to the row.
fn round_trip(edit cluster: Cluster, client: ClientId, met: Obstacle, now: Duration) {
  require client < cluster.clients.size, cluster.clients[client].obstacle == met
  require met.outcome is not none or now - met.lock.since >= cluster.clients[client].lease
  claim client < cluster.clients.size
  claim match cluster.clients[client].obstacle {
    some(rest) => met.outcome is none
      and rest.outcome is not none
      and rest.row == met.row
      and rest.lock == met.lock
    none => outcome_of(cluster.record(met.row, met.lock.holder)) is not none
  }

  request = cluster.send(client, now) else return
  reply = cluster.deliver(request, now) else return
  _ = cluster.deliver(reply, now)
}

// True if a request to end a transaction on a row has ended it there, and the reply says so.
spec fn Cluster.has_obeyed(self, request: Request, reply: Reply) -> Bool {
  match request {
    :row(_, :decide(about, _)) =>
      @outcome(about) is some(outcome) and reply == :verdict(about, outcome)
    :row(row, :finish(about, _)) =>
      outcome_of(@record(row, about)) is not none and reply == :finished(row, about)
    else => true
  }
}

// True if the client hasn't given up or lost ground, and has only left its obstacle if that's gone.
spec fn Cluster.has_persisted(self, client: Client, before: Client, met: Obstacle) -> Bool {
  client.phase == before.phase and match client.obstacle {
    some(rest) => rest.row == met.row
      and rest.lock == met.lock
      and (met.outcome is none or rest.outcome is not none)
    none => outcome_of(@record(met.row, met.lock.holder)) is not none
  }
}
