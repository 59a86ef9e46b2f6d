// Why a crashed client holds nobody up for good. The program doesn't call this. It plays a network
// that has stopped going wrong, so that there's a run to make a claim about.
part of cluster

// Once a leftover is a lease old, whoever has met it removes it in two round trips, with no help
// from its holder.
pub fn clear_leftover(edit cluster: Cluster, client: ClientId, met: Obstacle, now: Duration) {
  require client < cluster.clients.size, cluster.clients[client].obstacle == met
  require now - met.lock.since >= cluster.clients[client].lease
  claim cluster.clients[client].obstacle is none
  claim outcome_of(cluster.record(met.row, met.lock.holder)) is some(outcome)
    and cluster.outcome(met.lock.holder) == outcome

  if met.outcome is none { round_trip(edit cluster, client, now) }
  if cluster.clients[client].obstacle is not none { round_trip(edit cluster, client, now) }
}

// True if a request to end a transaction on a row has ended it there, and the reply says so.
spec fn Cluster.has_obeyed(self, request: Request, reply: Reply) -> Bool {
  match request {
    :row(_, :decide(about, _)) =>
      @outcome(about) is some(outcome) and reply == :verdict(about, outcome)
    :row(row, :finish(about, _)) =>
      outcome_of(@record(row, about)) is not none and reply == :finished(row, about)
    else => true
  }
}

inline fn round_trip(edit cluster: Cluster, client: ClientId, now: Duration) {
  request = cluster.send(client, now) else return
  reply = cluster.deliver(request, now) else return
  _ = cluster.deliver(reply, now)
}
