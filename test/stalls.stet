// No call can run during an upgrade. This tries large scripts of many shapes, and panics if any
// upgrade takes far longer than installing the same scripts did.

import callflow { Runtime }
import callflow/script {
  Script, Step, act, checkpoint, finish, invoke, number, repeat, repeat_while, variable, when,
}

const part_count = 5_000

// A long script is made of many parts, which each have the same content and are entered the same
// way.
type Content = action | action_and_checkpoint | invocation_and_checkpoint
type Entry = always | sometimes | either_way | in_a_loop | to_finish

fn part(at: Int, content: Content, entry: Entry) -> List<Step> {
  (say, here) = (act("say {at}", repeatable: true), checkpoint("said {at}"))
  steps: List<Step> = match content {
    :action => [say]
    :action_and_checkpoint => [say, here]
    :invocation_and_checkpoint => [invoke("notices"), here]
  }

  is_chosen = variable("key").equals(number(0))
  match entry {
    :always => steps
    :sometimes => [when(is_chosen, steps)]
    :either_way => [when(is_chosen, steps, [act("skip {at}", repeatable: true)])]
    :in_a_loop => [repeat_while(is_chosen, steps)]
    :to_finish => [when(is_chosen, steps + [finish(number(0))])]
  }
}

fn long_script(greeting: Str, content: Content, entry: Entry, goes_round: Bool) -> Script {
  var steps: List<Step> = [act("menu", greeting, into: "key", repeatable: true), checkpoint("menu")]
  for at in 0..part_count { steps += part(at, content, entry) }
  Script { name: "main", steps: if goes_round { [repeat(steps)] } else { steps } }
}

const notices = Script {
  name: "notices",
  steps: List.filled_by(1_000, at => act("notice {at}", repeatable: true)),
}

// Installs the scripts, pauses a caller in `main`, and gives the runtime to `upgrade`. The limit
// leaves room for a slow or busy machine.
fn is_prompt<E>(label: Str, scripts: [Script], upgrade: fn(edit Runtime) fails E) -> Bool {
  start = Clock.monotonic()
  var runtime = Runtime.new(scripts)
  _ = runtime.run(runtime.start("main"))
  installed = Clock.monotonic()
  upgrade(edit runtime)
  (installing, upgrading) = (installed - start, Clock.monotonic() - installed)
  is_in_time = upgrading < 1s + installing * 20
  if not is_in_time {
    Console.print("{label}: {upgrading.ms()} ms, after {installing.ms()} ms")
  }

  is_in_time
}

fn rewords_promptly(content: Content, entry: Entry, goes_round: Bool) -> Bool {
  first = long_script("Hello", content, entry, goes_round)
  second = long_script("Good morning", content, entry, goes_round)
  is_prompt("{content} {entry} {goes_round}", [first, notices], (edit runtime) => {
    if runtime.upgrade([second]).moved_frames != 1 { panic("the caller didn't move") }
  })
}

fn main() {
  var stalls = 0
  for content in Content.all {
    for entry in Entry.all {
      for goes_round in [false, true] {
        if not rewords_promptly(content, entry, goes_round) { stalls += 1 }
      }
    }
  }

  if stalls > 0 { panic("some upgrades stalled") }
}
