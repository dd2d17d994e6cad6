// Requests that several tests make of a runtime.

import callflow { RemovalRefusal, Runtime }
import ./center { name_of, tier_size }

// Starts a call, and leaves it waiting on the action after this many.
pub fn add_caller(edit runtime: Runtime, script: Str, arguments: [Int], answers: Int) {
  call = runtime.start(script, arguments.map(n => n))
  for done in 0..=answers {
    :action(action) = runtime.run(call) else return
    if done < answers { runtime.answer(action.ticket, done) }
  }
}

// Adds callers all over the call center's scripts, until this many are in progress.
pub fn fill_center(edit runtime: Runtime, caller_count: Size) {
  var line = 0
  while runtime.call_count() < caller_count {
    add_caller(edit runtime, name_of(line % tier_size), [line * 17, 30], line % 40)
    line += 1
  }
}

// Removes the scripts, or else returns why that was refused.
pub fn removal_refusal(edit runtime: Runtime, scripts: [Text]) -> RemovalRefusal? {
  runtime.remove(scripts) catch refusal { return refusal }
  none
}
