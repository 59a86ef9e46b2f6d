// A node that holds some of the rows. It never talks to another shard.
import ./messages { Reply, RowRequest }
import ./row { Record, Row, outcome_of }
import ./terms { RowId, Transaction }

pub type Shard { pub readonly rows: Map<Text, Row> = Map() }

pub fn Shard.new() -> Shard { Shard {} }

pub fn Shard.record(self, name: Str, transaction: Transaction) -> Record? {
  row = try @rows.get(name)
  row.record(transaction)
}

pub fn Shard.answer(edit self, id: RowId, request: RowRequest, now: Duration) -> Reply {
  proved require if request is :decide(about, :committed(at)) | :finish(about, :committed(at)) {
    about.start < at
  }

  edit row = @rows.get_or_insert(id.name, Row.new())
  match request {
    :read(at) => :read(id, at, row.read(at))
    :write(writer, change) => :wrote(id, writer, row.write(writer, change, now))
    :consult(transaction) => :verdict(transaction, outcome_of(row.record(transaction)))
    :decide(transaction, proposal) => :verdict(transaction, row.resolve(transaction, proposal))
    :finish(transaction, outcome) => {
      _ = row.resolve(transaction, outcome)
      :finished(id, transaction)
    }
  }
}
