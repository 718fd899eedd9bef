// How long a player has gone with no sign of activity.

pub type Silence {
  pub readonly since: MonotonicTime,
  // The time that the player has had to break it. On a busy machine, that's less than has passed.
  pub readonly counted: Duration = 0s,
  counted_to: MonotonicTime,
  processor_time: Duration? = none,  // all that the player had used by then
}

pub fn Silence.new(since: MonotonicTime) -> Silence { Silence { since, counted_to: since } }

// Counts the time since the last call. A player that's running may have spent that waiting for a
// processor, so only what it has used counts.
pub fn Silence.count(edit self, now: MonotonicTime, is_running: Bool, processor_time: Duration) {
  if not is_running {
    @counted += now - @counted_to
  } else if @processor_time is some(earlier) and earlier < processor_time {
    @counted += processor_time - earlier
  }

  @counted_to = now
  @processor_time = processor_time
}
