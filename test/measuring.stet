// What the scripts measure. CPU time is used so that a busy machine gives the same verdict.

import unix

pub fn cpu_ms() -> Int {
  :ok(user, system, _) = Process.resource_usage() else panic("a process can measure itself")
  (user + system) / 1000
}

// The most memory that the process has ever used.
pub fn peak_mb() -> Int {
  :ok(_, _, bytes) = Process.resource_usage() else panic("a process can measure itself")
  bytes / 1_000_000
}

pub fn is_within(what: Str, amount: Int, limit: Int, unit: Str) -> Bool {
  if amount > limit {
    Console.print("{what} took {amount} {unit}, and should take at most {limit}")
  }

  amount <= limit
}
