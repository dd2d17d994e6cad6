// Runs random scripts through random upgrades, and checks a fingerprint of all that's reported.
//
// The model in tests/ accepts any true reason for a refusal or a straggler, and any order of calls.
// This holds the runtime to the ones that it has given so far. To compare two builds further, run
// `transcripts FIRST_SEED COUNT`, which prints each trial's fingerprint.

import callflow { CallId, Limits, Runtime, Ticket }
import random { Rng }
import callflow/script { Script }
import ./support/random_scripts { Style, any_number, extreme, random_script }

data Caller { id: CallId, ticket: Ticket? = none }

unique type Trial {
  rng: Rng,
  style: Style,
  runtime: Runtime,
  callers: List<Caller> = [],
  transcript: Text = "",
}

fn run_trial(seed: Int) -> Text {
  style = if seed % 2 == 0 { Style {} } else { extreme }
  scripts = style.script_names.map(name => Script { name, parameters: ["p"], steps: [] })
  runtime = Runtime.new(scripts, Limits { max_frames: 8, steps_per_run: 6 })
  var trial = Trial { rng: random.new(seed), style, runtime }

  // In some trials, calls go on for a long time between upgrades.
  choices = if seed % 5 == 0 { 200 } else { 20 }
  for _ in 0..30 * choices {
    match trial.rng.below(choices) {
      0..=2 => trial.upgrade()
      3..=5 => trial.start()
      6 => trial.hang_up()
      7 => trial.transcript.add("{trial.runtime.stragglers()} {trial.runtime.loaded_versions()}\n")
      else => trial.advance()
    }
  }

  trial.transcript
}

fn Trial.upgrade(edit self) {
  names = @rng.sample(@style.script_names, @rng.between(1, 2))

  // Half of the seeds are from a handful, so that a script is sometimes given again as it is.
  scripts = names.map(name => random_script(name, @rng.next() >> (61 * @rng.below(2)), @style))
  report = @runtime.upgrade(scripts) catch refusal { return @transcript.add("{refusal}\n") }
  @transcript.add("{report}\n")
}

fn Trial.start(edit self) {
  name = @style.script_names[@rng.below(@style.script_names.size)]
  @callers.push(Caller { id: @runtime.start(name, [any_number(edit @rng, @style)]) })
}

fn Trial.hang_up(edit self) {
  if @callers.is_empty() { return }
  _ = @runtime.hang_up(@callers.swap_remove(@rng.below(@callers.size)).id)
}

fn Trial.advance(edit self) {
  if @callers.is_empty() { return }
  at = @rng.below(@callers.size)
  if @callers[at].ticket.take() is some(ticket) {
    return @runtime.answer(ticket, any_number(edit @rng, @style))
  }

  match @runtime.run(@callers[at].id) {
    :action(action) => {
      @transcript.add("{action.ticket} {action.name()} {action.text()} {action.numbers}\n")
      @callers[at].ticket = action.ticket
      return
    }
    :busy => return @transcript.add("busy\n")
    :finished(result) => @transcript.add("finished with {result}\n")
    :faulted(fault, name) => @transcript.add("{fault} in {name}\n")
  }

  @callers.swap_remove(at)
}

fn fingerprint_of(text: Str, start: u64 = 0) -> u64 {
  var fingerprint = start
  for byte in text.bytes { fingerprint = (fingerprint ^ u64(byte)) *% 0x100_0000_01b3 }
  fingerprint
}

fn main() {
  if Env.args() is [first, count] and first.to_int() is some(from) and count.to_int() is some(n) {
    for seed in from..from + n { Console.print("{seed} {fingerprint_of(run_trial(seed))}") }
    return
  }

  var fingerprint: u64 = 0
  for seed in 0..500 { fingerprint = fingerprint_of(run_trial(seed), fingerprint) }
  Console.print("{fingerprint}")
  if fingerprint != 9_400_556_188_481_850_765 { panic("the trials went differently") }
}
