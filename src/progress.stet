// Why a crashed client holds nobody up for good. The program doesn't call this. It plays a network
// that has stopped going wrong, so that there's a run to make a claim about.
part of cluster

// Once a leftover is a lease old, whoever has met it removes it in two round trips, with no help
// from its holder.
pub fn clear_leftover(edit cluster: Cluster, client: ClientId, met: Obstacle, now: Duration) {
  require client < cluster.clients.size, cluster.clients[client].obstacle == met
  require now - met.lock.since >= cluster.clients[client].lease
  claim cluster.clients[client].obstacle is none
  claim outcome_of(cluster.record(met.row, met.lock.holder)) is not none
  claim outcome_of(cluster.record(met.row, met.lock.holder)) == cluster.outcome(met.lock.holder)

  round_trip(edit cluster, client, met, now)
  if copy cluster.clients[client].obstacle is some(rest) {
    round_trip(edit cluster, client, rest, now)
  }
}

// However new a write is, a hurried read that has met it clears it or is let past it in two round
// trips, with no help from its holder and no time going by.
pub fn get_by(edit cluster: Cluster, client: ClientId, met: Obstacle, now: Duration) {
  require client < cluster.clients.size, cluster.clients[client].obstacle == met
  require cluster.clients[client].phase is :reading(_, _, :hurried)
  claim cluster.clients[client].obstacle is none
  claim outcome_of(cluster.record(met.row, met.lock.holder)) is not none
    or is_past(cluster.clients[client], met)

  round_trip(edit cluster, client, met, now)
  if copy cluster.clients[client].obstacle is some(rest) {
    round_trip(edit cluster, client, rest, now)
  }
}

spec fn is_past(client: Client, met: Obstacle) -> Bool {
  client.phase is :reading(_, _, :past(holder)) and holder == met.lock.holder
}

// The first one gets a verdict, and the second takes it to the row.
fn round_trip(edit cluster: Cluster, client: ClientId, met: Obstacle, now: Duration) {
  require client < cluster.clients.size, cluster.clients[client].obstacle == met
  require met.outcome is not none
    or now - met.lock.since >= cluster.clients[client].lease
    or cluster.clients[client].phase is :reading(_, _, :hurried)
  claim client < cluster.clients.size
  claim match cluster.clients[client].obstacle {
    some(rest) => met.outcome is none
      and rest.outcome is not none
      and rest.row == met.row
      and rest.lock == met.lock
    none => outcome_of(cluster.record(met.row, met.lock.holder)) is not none
      or (met.outcome is none
        and now - met.lock.since < (old cluster).clients[client].lease
        and is_past(cluster.clients[client], met))
  }

  request = cluster.send(client, now) else return
  reply = cluster.deliver(request, now) else return
  _ = cluster.deliver(reply, now)
}
