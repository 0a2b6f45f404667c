// Shares one raw flash chip among several volumes of logical erase blocks.

pub module
