// The node that hands out timestamps. It knows nothing about transactions, and decides none.
import ./messages { OracleRequest, Reply }
import ./terms { Timestamp }

pub type Oracle { pub readonly latest: Timestamp = 0 }

pub fn Oracle.new() -> Oracle { Oracle {} }

pub fn Oracle.answer(edit self, request: OracleRequest) -> Reply {
  claim @latest > old @latest
  claim if request is :begin { result == :began(@latest) }

  @latest += 1
  match request {
    :begin => :began(@latest)
    :stamp(transaction) => :stamped(transaction, @latest)
  }
}

test "a repeated request gets a new timestamp" {
  var oracle = Oracle.new()
  expect oracle.answer(:begin) == :began(1)
  expect oracle.answer(:begin) == :began(2)
}
