// No call can run during an upgrade. This tries large scripts and programs of many shapes, and
// panics if any upgrade or preview, accepted or refused, takes far longer than installing the same
// scripts did.

import callflow { Runtime }
import callflow/script {
  Script, Step, act, checkpoint, finish, invoke, number, repeat, repeat_while, variable, when,
}

const part_count = 5_000

// A long script is made of many parts, which each have the same content and are entered the same
// way.
type Content = action | action_and_checkpoint | invocation_and_checkpoint
type Entry = always | sometimes | either_way | in_a_loop | to_finish

fn part(at: Int, content: Content, entry: Entry) -> List<Step> {
  (say, here) = (act("say {at}", repeatable: true), checkpoint("said {at}"))
  steps: List<Step> = match content {
    :action => [say]
    :action_and_checkpoint => [say, here]
    :invocation_and_checkpoint => [invoke("notices"), here]
  }

  is_chosen = variable("key").equals(number(0))
  match entry {
    :always => steps
    :sometimes => [when(is_chosen, steps)]
    :either_way => [when(is_chosen, steps, [act("skip {at}", repeatable: true)])]
    :in_a_loop => [repeat_while(is_chosen, steps)]
    :to_finish => [when(is_chosen, steps + [finish(number(0))])]
  }
}

fn long_script(greeting: Str, content: Content, entry: Entry, goes_round: Bool) -> Script {
  var steps: List<Step> = [act("menu", greeting, into: "key", repeatable: true), checkpoint("menu")]
  for at in 0..part_count { steps += part(at, content, entry) }
  Script { name: "main", steps: if goes_round { [repeat(steps)] } else { steps } }
}

const notices = Script {
  name: "notices",
  steps: List.filled_by(1_000, at => act("notice {at}", repeatable: true)),
}

// Installs the scripts, pauses a caller in `main`, and gives the runtime to `upgrade`. The limit
// leaves room for a slow or busy machine.
fn is_prompt<E>(label: Str, scripts: [Script], upgrade: fn(edit Runtime) fails E) -> Bool {
  start = Clock.monotonic()
  var runtime = Runtime.new(scripts)
  _ = runtime.run(runtime.start("main"))
  installed = Clock.monotonic()
  upgrade(edit runtime)
  (installing, upgrading) = (installed - start, Clock.monotonic() - installed)
  is_in_time = upgrading < 1s + installing * 20
  if not is_in_time {
    Console.print("{label}: {upgrading.ms()} ms, after {installing.ms()} ms")
  }

  is_in_time
}

fn rewords_promptly(content: Content, entry: Entry, goes_round: Bool) -> Bool {
  first = long_script("Hello", content, entry, goes_round)
  second = long_script("Good morning", content, entry, goes_round)
  is_prompt("{content} {entry} {goes_round}", [first, notices], (edit runtime) => {
    if runtime.upgrade([second]).moved_frames != 1 { panic("the caller didn't move") }
  })
}

// The new version has nothing but checkpoints, so a move at any of them would miss all that
// follows.
fn previews_promptly(content: Content, entry: Entry, goes_round: Bool) -> Bool {
  first = long_script("Hello", content, entry, goes_round)
  steps = List.filled_by(part_count, at => checkpoint("said {at}")) + [checkpoint("menu")]
  is_prompt("preview of {content} {entry} {goes_round}", [first, notices], (edit runtime) => {
    if runtime.preview([Script { ..first, steps }]).totals.size < notices.steps.size {
      panic("the caller would miss too little")
    }
  })
}

// How a program's scripts invoke each other. Each has ten one-time actions.
type Layout = chain | menu | menu_with_way_back

fn questions(script: Int) -> List<Step> { List.filled_by(10, at => act("ask {script} {at}")) }

fn large_program(layout: Layout) -> List<Script> {
  maybe = number(0).equals(number(1))
  scripts = List.filled_by(part_count, at => Script {
    name: "script {at}",
    steps: match layout {
      :chain => questions(at) + [invoke("script {at + 1}")]
      :menu => questions(at)
      :menu_with_way_back => [when(maybe, [invoke("main")], questions(at))]
    },
  })

  entered = if layout == :chain { 1 } else { part_count + 1 }
  steps = List.filled_by(entered, at => when(maybe, [invoke("script {at}"), finish(number(0))]))
  scripts + [Script { name: "main", steps: [act("wait", repeatable: true)] + steps }, last_with([])]
}

fn last_with(steps: List<Step>) -> Script { Script { name: "script {part_count}", steps } }

// Each edit of the last script, and whether it's accepted.
const edits: List<(List<Step>, Bool)> = [
  ([act("bye")], true),
  ([act("bye"), act("bye")], false),
  ([repeat([act("bye")])], false),
  ([act("bye"), invoke("main")], false),
  ([invoke("script 0"), invoke("script 0")], false),
  ([invoke("nothing")], false),
  ([finish(variable("nothing"))], false),
]

fn is_accepted(edit runtime: Runtime, scripts: [Script]) -> Bool {
  _ = runtime.upgrade(scripts) catch _ { return false }
  true
}

fn has_preview(runtime: Runtime, scripts: [Script]) -> Bool {
  _ = runtime.preview(scripts) catch _ { return false }
  true
}

fn edits_promptly(layout: Layout, index: Size) -> Bool {
  (steps, is_valid) = edits[index]
  is_prompt("{layout} edit {index}", large_program(layout), (edit runtime) => {
    if has_preview(runtime, [last_with(steps)]) != is_valid { panic("the wrong preview") }
    if is_accepted(edit runtime, [last_with(steps)]) != is_valid { panic("the wrong outcome") }
  })
}

fn main() {
  var stalls = 0
  for content in Content.all {
    for entry in Entry.all {
      for goes_round in [false, true] {
        if not rewords_promptly(content, entry, goes_round) { stalls += 1 }
        if not previews_promptly(content, entry, goes_round) { stalls += 1 }
      }
    }
  }

  for layout in Layout.all {
    for index in 0..edits.size {
      if not edits_promptly(layout, index) { stalls += 1 }
    }
  }

  if stalls > 0 { panic("some upgrades stalled") }
}
