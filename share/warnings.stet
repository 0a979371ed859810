// The sheet says this if the change has reached it, and otherwise the server does.
pub const job_has_changed =
  "The manager has just changed this job. Check that the answer still stands, and save it again."
