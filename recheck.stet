// Rechecks the probes of a bed-of-nails fixture whose pads moved in a board revision.

pub module
