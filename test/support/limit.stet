// The size of the large requests, and the limit on CPU time that each one is held to.

import tasks

// Quadratic work on this many entries would be far over the limit.
pub const entry_count = 200_000

// This is over ten times what a call takes unoptimized, which leaves room for a slow machine.
pub const limits = tasks.Limits { cpu: :total(30s) }
