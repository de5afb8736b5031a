// Explains why an expected record isn't in a transformation's output.

pub module
