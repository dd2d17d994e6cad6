// Requests that several tests make of a runtime.

import callflow { RemovalRefusal, Runtime }

// Removes the scripts, or else returns why that was refused.
pub fn removal_refusal(edit runtime: Runtime, scripts: [Text]) -> RemovalRefusal? {
  runtime.remove(scripts) catch refusal { return refusal }
  none
}
