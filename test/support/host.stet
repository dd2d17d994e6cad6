// A host that keeps a number of lines busy, and sums up all that the runtime tells it.

import callflow { CallId, Runtime, Straggler, Ticket }
import random { Rng }
import ./center { all_scripts, main_hold, name_of, script_count, script_for, tier_size }

pub data Totals {
  calls: Int = 0,
  moved_frames: Int = 0,
  stragglers: Int = 0,

  // Changes if any event or report does, or their order.
  fingerprint: u64 = 0,
}

pub unique type Host {
  runtime: Runtime,
  rng: Rng,
  entries: List<Text>,
  versions: List<Int>,

  // The action that each line is waiting on.
  tickets: List<Ticket> = [],
  pub readonly totals: Totals = Totals {},
}

pub fn Host.new(lines: Size, seed: Int) -> Host {
  var host = Host {
    runtime: Runtime.new(all_scripts(1)),
    rng: random.new(seed),
    entries: List.filled_by(tier_size, name_of),
    versions: List.filled(script_count, 1),
  }

  for _ in 0..lines { host.tickets.push(host.take_call()) }
  host
}

// Answers actions on lines that are picked at random, or else on each line in turn.
pub fn Host.serve(edit self, answers: Size, in_turn: Bool) {
  for turn in 0..answers {
    line = if in_turn { turn % @tickets.size } else { @rng.below(@tickets.size) }
    ticket = @tickets[line]
    if @rng.below(256) == 0 {
      _ = @runtime.hang_up(ticket.call)
      @tickets[line] = @take_call()
    } else {
      @runtime.answer(ticket, @rng.below(128))
      @tickets[line] = @run_on(ticket.call) else @take_call()
    }
  }
}

// Replaces one to five scripts, which a third of the time include the main hold routine.
pub fn Host.upgrade(edit self) {
  var chosen = Set<Int>()
  chosen.add(if @rng.below(3) == 0 { main_hold } else { @rng.below(script_count) })
  for _ in 0..@rng.below(5) { chosen.add(@rng.below(script_count)) }
  for index in chosen { @versions[index] += 1 }

  report = @runtime.upgrade(chosen.map(index => script_for(index, @versions[index])))
  @totals.moved_frames += report.moved_frames
  @totals.note(report.moved_frames)
  @totals.note(report.stragglers.size)
}

pub fn Host.list_stragglers(edit self) {
  for straggler in @runtime.stragglers() { @totals.note_straggler(straggler) }
  @totals.note(@runtime.loaded_versions().size)
}

fn Host.take_call(edit self) -> Ticket {
  loop {
    @totals.calls += 1
    entry = @entries[@rng.below(tier_size)]
    call = @runtime.start(entry, [@rng.below(1_000_000), @rng.between(10, 45)])
    if @run_on(call) is some(ticket) { return ticket }
  }
}

// Returns the ticket of the call's next action, or none if it finishes first.
fn Host.run_on(edit self, call: CallId) -> Ticket? {
  loop {
    match @runtime.run(call) {
      :action(action) => {
        @totals.note(action.name().size + action.text().size + action.ticket.number)
        for number in action.numbers { @totals.note(number) }
        return action.ticket
      }
      :busy => {}
      :finished(result) => {
        @totals.note(result)
        return none
      }
      :faulted(fault, name) => panic("{name} ran into {fault}")
    }
  }
}

fn Totals.note(edit self, number: Int) {
  @fingerprint = (@fingerprint ^ u64.wrap(number)).rotate_left(23) *% 0x9e37_79b9_7f4a_7c15
}

fn Totals.note_straggler(edit self, straggler: Straggler) {
  @stragglers += 1
  @note(Int(straggler.call.number))
  @note(straggler.script.size + straggler.version)
  @note(match straggler.obstacle {
    :between_checkpoints => 0
    :checkpoint_gone(name) => 100 + name.size
    :no_value(name) => 200 + name.size
    :would_repeat(name) => 300 + name.size
  })
}
