// Values a savings guarantee by stepping backward over a grid of fund values.

pub module
