// Restarts machines in waves that the caller's own tool has approved.
