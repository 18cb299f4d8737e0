// What couldn't be done with a file is tried again, for as long as it's needed.
import system

pub const retry_delay = 10s

pub data Retry { reason: Text, at: MonotonicTime }

// Logs that the gate can't do this, unless the earlier try failed for the same reason.
pub fn Retry.after(
  earlier: Retry?,
  action: LogLine,
  reason: Str,
  delay: Duration = retry_delay,
) -> Retry {
  if not (earlier is some(known) and known.reason == reason) {
    Log.line("can't {action}: {system.unquoted_line(reason)}")
  }

  Retry { reason, at: Clock.monotonic() + delay }
}
