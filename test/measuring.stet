// What the scripts measure. CPU time is used so that a busy machine gives the same verdict.

import json
import unix
import whynot { Answer, Pipeline, Record, Step, Tables }
import ./checking { check_answer }

pub fn cpu_ms() -> Int {
  :ok(user, system, _) = Process.resource_usage() else panic("a process can measure itself")
  (user + system) / 1000
}

// The most memory that the process has ever used.
pub fn peak_mb() -> Int {
  :ok(_, _, bytes) = Process.resource_usage() else panic("a process can measure itself")
  bytes / 1_000_000
}

pub data OverLimit { what: Text, amount: Int, limit: Int, unit: Text }

pub OverLimit is Shown {
  fn text(self) -> Text {
    "{@what} took {@amount} {@unit}, and should take at most {@limit}"
  }
}

// A script stops at its first broken limit, since a larger question might then fill the memory.
pub fn check_limit(what: Str, amount: Int, limit: Int, unit: Str) {
  if amount > limit { fail OverLimit { what, amount, limit, unit } }
}

pub data Timed { answer: Answer, ms: Int }

// The pipeline starts from the customers.
pub fn timed(sources: Tables, steps: [Step], expected: Str) -> Timed {
  pipeline = Pipeline { from: "customers", steps }
  started = cpu_ms()
  answer = whynot.explain(sources, pipeline, json.decode<Record>(expected))
  Timed { answer, ms: cpu_ms() - started }
}

// Checks that the row is lost, and that finding that out costs a few runs of the pipeline.
pub fn costs_a_few_runs(sources: Tables, steps: [Step], expected: Str) {
  pipeline = Pipeline { from: "customers", steps }
  started = cpu_ms()
  _ = whynot.run(sources, pipeline)
  limit = 30 * (cpu_ms() - started) + 100
  asked = timed(sources, steps, expected)
  what = "{expected} in {json.encode(pipeline)}"
  check_limit(what, asked.ms, limit, "ms")
  check_answer(what, asked.answer is :lost(_))
}
