// Runs call scripts, and replaces them while callers are paused inside.

pub module
