// Runs a scenario on a cluster, in simulated time, until nothing more can happen.
part step_guarantees

import random
import ./client { Client }
import ./cluster { Cluster, MessageId, reads_agree_with_the_index, scans_agree_with_documents }
import ./faults { Effect, effects_on }
import ./host { Host, Resolution }
import ./index { Link, Scan, is_listed }
import ./lists { Finding }
import ./messages { Message, Request }
import ./row_names { RowNames }
import ./scenario { Scenario }
import ./session { Session, Sighting, commits_keep_the_index, is_left_to_tag, shows }
import ./terms { ClientId, Read, RowId, Transaction }

pub type Fate = delivered | lost | receiver_down

// The end of one message's journey.
pub data Passage { time: Duration, message: Message, fate: Fate }

type Event = start(ClientId) | arrive(MessageId) | retry(ClientId, timer: Int)

// `order` breaks ties, so that a run depends only on its scenario.
data Scheduled { time: Duration, order: Int, event: Event }

pub type Simulation {
  pub readonly scenario: Scenario,
  pub readonly cluster: Cluster = Cluster.new(),
  pub readonly hosts: List<Host> = [],
  pub readonly trace: List<Passage> = [],
  is_traced: Bool,
  rng: random.Rng,
  now: Duration = 0ms,
  agenda: Heap<Scheduled> = Heap(),
  scheduled_count: Int = 0,
  row_names: RowNames = RowNames.new(),
}
  claim every method { identical(@scenario, old @scenario) }
  // What the application sees is what its client has read.
  claim @hosts.size == @cluster.clients.size
  claim every id, host in @hosts {
    host.session().client == id and host.session().is_read_from(@cluster.clients[id].reads)
  }
  claim every id, host in @hosts { host.session().is_scanned_from(@cluster.clients[id].scans) }
  // A client commits what its script's steps have changed.
  claim @hosts.size <= @scenario.scripts.size
  claim every id, host in @hosts { host.session().script == @scenario.scripts[id].steps }
  claim every id, client in @cluster.clients {
    client.writes.is_empty() or @hosts[id].session().is_written_by(client.writes)
  }

// A Duration stops growing at about 36,000 years, and from then on no lease would run out.
const end_of_time = Duration.from_ms(Int.max_value())

pub data OutOfTime {}

pub fn run(scenario: Scenario, is_traced: Bool = false) -> Simulation {
  var simulation = Simulation { scenario, is_traced, rng: random.new(scenario.seed) }
  for id, script in scenario.scripts {
    invariant simulation.hosts.size == id and identical(simulation.scenario, scenario)

    client = simulation.cluster.add_client(scenario.lease)
    session = Session.new(client, script.steps, script.is_hurried)
    simulation.hosts.push(Host.new(session))
    if script.start is :at(time) { simulation.schedule(time, :start(client)) }
  }

  simulation.run_until_quiet()
  for client, script in scenario.scripts {
    if script.start is :afterward {
      simulation.schedule(0ms, :start(client))
      simulation.run_until_quiet()
    }
  }

  simulation
}

fn is_earlier(a: Scheduled, b: Scheduled) -> Bool { (a.time, a.order) < (b.time, b.order) }

fn Simulation.schedule(edit self, delay: Duration, event: Event) {
  @agenda.push(Scheduled { time: @now + delay, order: @scheduled_count, event }, is_earlier)
  @scheduled_count += 1
}

fn Simulation.run_until_quiet(edit self) {
  while @agenda.pop(is_earlier) is some(next) {
    if next.time == end_of_time { fail OutOfTime {} }
    @now = next.time
    match next.event {
      :start(client) => @send(client)
      :arrive(message) => @arrive(message)
      :retry(client, timer) => if timer == @hosts[client].timer { @send(client) }
    }
  }
}

fn Simulation.arrive(edit self, message: MessageId) {
  if @is_receiver_down(@cluster.in_flight[message]) { return @lose(message, :receiver_down) }
  @note_passage(message, :delivered)
  match copy @cluster.in_flight[message] {
    :request(client, request) => @serve(message, client, request)
    :reply(client, _) => {
      _ = @cluster.deliver(message, @now)
      @run_application(client)
      if @cluster.clients[client].request(@now) != @hosts[client].awaited { @send(client) }
    }
  }
}

fn Simulation.is_receiver_down(self, message: Message) -> Bool {
  match message {
    :request(_, request) => @scenario.network.is_server_down(request, @now)
    :reply(client, _) => @hosts[client].crashed_at is not none
  }
}

fn Simulation.lose(edit self, message: MessageId, fate: Fate) {
  @note_passage(message, fate)
  @cluster.lose(message)
}

fn Simulation.note_passage(edit self, message: MessageId, fate: Fate) {
  if @is_traced {
    @trace.push(Passage { time: @now, message: @cluster.in_flight[message], fate })
  }
}

// Delivers a request and sends its reply. If it ends a transaction on its row, its sender gets the
// credit. That has to be checked first, since afterward the row looks the same whoever ended it.
fn Simulation.serve(edit self, message: MessageId, by: ClientId, request: Request) {
  if request is :row(row, :decide(about, _) | :finish(about, _)) and @is_unresolved(row, about) {
    @hosts[about.client].add_resolution(Resolution { row, by, time: @now })
  }

  if @cluster.deliver(message, @now) is some(reply) { @transmit(reply, []) }
}

// True if the transaction has yet to be decided or finished on this row.
fn Simulation.is_unresolved(self, row: RowId, transaction: Transaction) -> Bool {
  match @cluster.record(row, transaction) {
    some(:provisional(_)) => true
    some(:committed(_, _) | :rolled_back) => false
    // A client that gives up rolls back rows that its writes never reached. That still decides its
    // transaction on the deciding row, but any other has nothing to finish.
    none => row == transaction.deciding_row
  }
}

fn Simulation.run_application(edit self, client: ClientId) {
  if @cluster.clients[client].phase is not :open(_) { return }
  action = @hosts[client].advance(@cluster.clients[client]) else return
  match take action {
    :read(row) => @cluster.read(client, row)
    :read_in_a_hurry(row) => @cluster.read(client, row, is_hurried: true)
    :scan(tag) => @cluster.scan(client, tag)
    :commit(writes) => @cluster.commit(client, @row_names.share(writes))
    :stop => {}
  }
}

// Sends the client's request, if it has one, unless a fault has it crash first.
fn Simulation.send(edit self, client: ClientId) {
  next = @cluster.clients[client].request(@now)
  @hosts[client].wait_for(next)
  request = next else return

  effects = effects_on(request, @scenario.scripts[client].faults)
  if effects.has(:crash_before) { return @hosts[client].crash(@now) }
  if effects.has(:crash_after) { @hosts[client].crash(@now) } else { @set_retry_timer(client) }
  if @cluster.send(client, @now) is some(message) { @transmit(message, effects) }
}

// Each wait is longer than the last by a round trip, so a long outage takes few messages.
fn Simulation.set_retry_timer(edit self, client: ClientId) {
  patience = @scenario.network.round_trip() * @hosts[client].attempts
  @schedule(patience, :retry(client, @hosts[client].timer))
}

fn Simulation.transmit(edit self, message: MessageId, effects: [Effect]) {
  times = @scenario.network.travel_times(effects, edit @rng)
  if times.is_empty() { return @lose(message, :lost) }
  for index, time in times {
    arriving = if index == 0 { message } else { @cluster.repeat(message) }
    @schedule(time, :arrive(arriving))
  }
}
