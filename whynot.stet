// Explains why an expected record isn't in a transformation's output.

pub module

import ./src/tables
import ./src/values

pub type Value = values.Value
pub type Record = values.Record
pub type Table = tables.Table
pub type TableProblem = tables.TableProblem

pub fn int(number: Int) -> Value { values.int(number) }

// Reads an exact number, such as "-12.50" or "1e6".
pub fn number(written: Str) -> Value? { values.number(written) }
