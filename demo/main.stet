// A shift lead changes the hold routine, twice, while three callers are on the line.

import callflow { CallId, Report, Runtime, Ticket }
import callflow/script {
  Fallback, Script, act, checkpoint, fallback, invoke, number, repeat_while, set, variable, when,
}

const support = Script {
  name: "support",
  parameters: ["place"],
  steps: [
    act("greet", "Thanks for calling."),
    invoke("hold", [variable("place")]),
    act("connect", "You're through to an agent."),
  ],
}

// The host answers each turn of the music with the caller's new place in the queue.
const hold = Script {
  name: "hold",
  parameters: ["place"],
  steps: [
    when(variable("place").is_above(number(2)), [
      set("minutes", variable("place").times(number(2))),
    ]),
    repeat_while(variable("place").is_above(number(0)), [
      act("music", "(pan pipes)", into: "place", repeatable: true),
      checkpoint("waiting"),
    ]),
  ],
}

// This version needs `minutes`, which the first one only works out for a long queue.
fn hold_with_estimate(fallbacks: List<Fallback>) -> Script {
  Script {
    name: "hold",
    parameters: ["place"],
    steps: [
      set("minutes", variable("place").times(number(2))),
      repeat_while(variable("place").is_above(number(0)), [
        act(
          "music",
          "(jazz) Minutes to go:",
          [variable("minutes")],
          into: "place",
          repeatable: true,
        ),
        checkpoint("waiting", fallbacks),
        set("minutes", variable("minutes").minus(number(2))),
      ]),
    ],
  }
}

type Caller { name: Text, place: Int, ticket: Ticket? = none }

// Answers each caller's last action, and plays the next.
fn serve(edit runtime: Runtime, edit callers: Map<CallId, Caller>) {
  for id in callers.keys() {
    edit caller = callers[id]
    if caller.ticket.take() is some(ticket) { runtime.answer(ticket, caller.place) }
    match runtime.run(id) {
      :action(action) => {
        Console.print("  {caller.name}: {action.text()}{action.numbers.map(n => " {n}").join("")}")
        if action.name() == "music" { caller.place -= 1 }
        caller.ticket = action.ticket
      }
      :busy => {}  // It carries on next time round.
      :finished(_) => callers.retain((other, _) => other != id)
      :faulted(fault, name) => panic("{name} ran into {fault}")
    }
  }
}

fn print_report(report: Report, runtime: Runtime, callers: Map<CallId, Caller>) {
  Console.print("  Moved {report.moved_frames.with_noun("frame", "frames")}.")
  for left in report.stragglers {
    Console.print(
      "  {callers[left.call].name} stays on {left.script} {left.version}: {left.obstacle}"
    )
  }

  versions = runtime.loaded_versions().map(code => "{code.script} {code.version}")
  Console.print("  In memory: {versions.join(", ")}")
}

fn main() {
  var runtime = Runtime.new([support, hold]), callers = Map<CallId, Caller>()
  for (name, place) in [("Ana", 2), ("Bo", 3), ("Cy", 4)] {
    callers[runtime.start("support", [place])] = Caller { name, place }
  }

  Console.print("Three callers ring in.")
  for _ in 0..2 { serve(edit runtime, edit callers) }

  Console.print("The shift lead adds an estimate of the wait.")
  print_report(runtime.upgrade([hold_with_estimate([])]), runtime, callers)
  serve(edit runtime, edit callers)

  Console.print("The shift lead gives the estimate a fallback.")
  print_report(
    runtime.upgrade([hold_with_estimate([fallback("minutes", number(2))])]),
    runtime,
    callers,
  )
  while not callers.is_empty() { serve(edit runtime, edit callers) }
}
