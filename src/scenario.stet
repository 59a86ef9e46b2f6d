// Describes one run of the simulation.
import ./faults { Fault }
import ./network { Network }
import ./session { Step }

pub type Start =
  | at(Duration)
  | afterward  // Once everything else has come to rest.

// One client, which runs its steps as one transaction.
pub data Script {
  name: Text,
  start: Start,
  steps: List<Step>,
  faults: List<Fault> = [],
  is_hurried: Bool = false,  // Its `get` steps read past undecided writes.
}

pub data Scenario {
  scripts: List<Script> = [],  // A client's id is its position here.
  seed: Int = 1,
  lease: Duration = 100ms,
  network: Network = Network {},
}
