// What a benchmark has used so far.

import unix { Process }

// Returns the most memory that the whole program has had at one time.
pub fn peak_bytes() -> Int {
  :ok(_, _, bytes) = Process.resource_usage() else panic("a process can ask what it has used")
  bytes
}

pub fn peak_megabytes() -> Int { peak_bytes().ceil_div(1_000_000) }
