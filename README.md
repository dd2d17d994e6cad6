# callflow

A bytecode runtime for call scripts, whose functions can be replaced while callers are paused in them.
