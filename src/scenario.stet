// Describes one run of the simulation.
import ./faults { Fault }
import ./session { Step }

pub type Start =
  | at(Duration)
  | afterward  // Once everything else has come to rest.

// One client, which runs its steps as one transaction.
pub data Script { name: Text, start: Start, steps: List<Step>, faults: List<Fault> = [] }

// A message takes a random time in this range, in milliseconds.
pub data Latency { least: u32, most: u32 } where least <= most

pub data Scenario {
  scripts: List<Script> = [],  // A client's id is its position here.
  seed: Int = 1,
  lease: Duration = 100ms,
  latency: Latency = Latency { least: 1, most: 5 },
}
