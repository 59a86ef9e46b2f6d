// Describes each message of a run, one to a line.
import ./index { index_shard }
import ./messages { Reply, Request }
import ./report { list_text, name, outcome_text }
import ./simulation { Passage, Simulation }
import ./terms { Transaction }

pub fn describe(run: Simulation) -> Text {
  run.trace
    .map(passage => "{"{passage.time.ms()}ms".pad_start(7)}  {line(run, passage)}\n")
    .join("")
}

fn line(run: Simulation, passage: Passage) -> Text {
  text = match passage.message {
    :request(client, request) => "{name(run, client)} -> {request_text(run, request)}"
    :reply(client, reply) => "{name(run, client)} <- {reply_text(run, reply)}"
  }

  match passage.fate {
    :delivered => text
    :lost => "{text} (lost)"
    :receiver_down => "{text} (the receiver is down)"
  }
}

fn request_text(run: Simulation, request: Request) -> Text {
  match request {
    :oracle(:begin) => "oracle: begin"
    :oracle(:stamp(_)) => "oracle: stamp"
    :row(row, :read(at)) => "{row}: read at t{at}"
    :row(row, :read_past(holder, at)) => "{row}: read at t{at}, past {owner(run, holder)}"
    :scan(tag, at) => "{index_shard}/{tag}: scan at t{at}"
    :row(row, :write(_, :put(value))) => "{row}: write {value}"
    :row(row, :write(_, :delete)) => "{row}: write a deletion"
    :row(row, :consult(about) | :consult_to_pass(about, _)) =>
      "{row}: consult about {owner(run, about)}"
    :row(row, :decide(about, :committed(at))) => "{row}: commit {owner(run, about)} at t{at}"
    :row(row, :decide(about, :rolled_back)) => "{row}: rollback {owner(run, about)}"
    :row(row, :finish(about, outcome)) =>
      "{row}: finish {owner(run, about)} as {outcome_text(outcome)}"
  }
}

fn reply_text(run: Simulation, reply: Reply) -> Text {
  match reply {
    :began(at) | :stamped(_, at) => "oracle: t{at}"
    :read(row, _, :found(none)) => "{row}: empty"
    :read(row, _, :found(some(version))) => match version.change {
      :put(value) => "{row}: {value}, committed at t{version.committed_at}"
      :delete => "{row}: deleted at t{version.committed_at}"
    }
    :read(row, _, :blocked(lock)) | :wrote(row, _, :blocked(lock)) =>
      "{row}: locked by {owner(run, lock.holder)}"
    :scanned(tag, _, :listed(documents)) => "{index_shard}/{tag}: {list_text(documents)}"
    :scanned(tag, _, :blocked(row, lock)) =>
      "{index_shard}/{tag}: {row} is locked by {owner(run, lock.holder)}"
    :wrote(row, _, :written) => "{row}: written"
    :wrote(row, _, :refused(:newer_commit)) => "{row}: refused, since it has a newer commit"
    :wrote(row, _, :refused(:already_rolled_back)) => "{row}: refused, since it was rolled back"
    :verdict(about, outcome) => {
      verdict = if outcome is some(known) { outcome_text(known) } else { "undecided" }
      "{about.deciding_row}: {owner(run, about)} is {verdict}"
    }
    :may_pass(about, _) => reply_text(run, :verdict(about, none))
    :finished(row, about) => "{row}: {owner(run, about)} is finished"
  }
}

fn owner(run: Simulation, transaction: Transaction) -> Str { name(run, transaction.client) }
