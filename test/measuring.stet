// What the scripts measure. CPU time is used so that a busy machine gives the same verdict.

import unix

pub fn cpu_ms() -> Int {
  :ok(user, system, _) = Process.resource_usage() else panic("a process can measure itself")
  (user + system) / 1000
}

// The most memory that the process has ever used.
pub fn peak_mb() -> Int {
  :ok(_, _, bytes) = Process.resource_usage() else panic("a process can measure itself")
  bytes / 1_000_000
}

pub data OverLimit { what: Text, amount: Int, limit: Int, unit: Text }

pub OverLimit is Shown {
  fn text(self) -> Text {
    "{@what} took {@amount} {@unit}, and should take at most {@limit}"
  }
}

// A script stops at its first broken limit, since a larger question might then fill the memory.
pub fn check_limit(what: Str, amount: Int, limit: Int, unit: Str) {
  if amount > limit { fail OverLimit { what, amount, limit, unit } }
}
