// The numbers of minutes that README.md promises, for claims alone to use. The code has its own
// constants, so that a slip in one of those fails a proof, and doesn't change the claim with it.

// No task is begun for less than this, unless that finishes it or she picks it.
pub const shortest_period = 10

// A break is put off for this long at most.
pub const put_off_length = 10

// Staying away for this long with no rest owed ends a gap.
pub const long_absence = 10

// A task that has used up its estimate gets this much at a time.
pub const extension = 10

// Due tasks are only left for later if each would still be finished this early.
pub const margin = 15
