// An upgrade only works out again what it could have changed. These compare that with starting
// over.

import random { Rng }
import ../script { Step, act, invoke, number, repeat, when }

const script_count = 9
const maybe = number(1).equals(number(1))

fn name_for(script: Int) -> Text { "script {script}" }

// Most invocations go to a later script, so that there are long chains as well as cycles.
fn any_step(edit rng: Rng, script: Int) -> Step {
  callee = if rng.chance(0.8) {
    min(script + rng.between(1, 3), script_count - 1)
  } else {
    rng.below(script_count)
  }

  step = match rng.below(12) {
    0 => repeat([])
    1..=2 => act("once {rng.below(4)}")
    3..=5 => act("again {rng.below(60)}", repeatable: true)
    else => invoke(name_for(callee))
  }

  if rng.chance(0.6) { when(maybe, [step]) } else { step }
}

fn any_script(edit rng: Rng, script: Int) -> Script {
  Script {
    name: name_for(script),
    steps: List.filled_by(rng.below(4), _ => any_step(edit rng, script)),
  }
}

data Outlook { can_finish: Bool = true, actions: Set<Text> = Set() }

fn outlook_of(steps: [Step], known: Map<Text, Outlook>) -> Outlook {
  var found = Outlook {}
  for step in steps {
    next = match step {
      :act(prompt, _, _) => Outlook { actions: Set.of([prompt.name]) }
      :invoke(script, _, _) => known[script]
      :when(_, inner, _) => Outlook { ..outlook_of(inner, known), can_finish: true }
      else => Outlook { can_finish: false }
    }

    found.actions.add_all(next.actions)
    if not next.can_finish { return Outlook { ..found, can_finish: false } }
  }

  found
}

// Starts from nothing, and goes round until nothing is added.
fn plain_outlooks(scripts: [Script]) -> Map<Text, Outlook> {
  var known = Map.of(scripts, source => (source.name, Outlook { can_finish: false }))
  loop {
    next = Map.of(scripts, source => (source.name, outlook_of(source.steps, known)))
    if next == known { return known }
    known = next
  }
}

fn Library.outlook_of(self, script: Int) -> Outlook {
  Prospect { can_finish, reach } = @prospects[script]
  actions = reach.list().map(action => Text(@names.text_of(name_in(action))))
  Outlook { can_finish, actions: Set.of(actions) }
}

fn is_accepted(edit library: Library, scripts: [Script]) -> Bool {
  _ = library.install(scripts) catch _ { return false }
  true
}

// Returns how many upgrades were refused, and how many had their prospects compared.
fn run_upgrades(seed: Int) -> (Int, Int) {
  var rng = random.new(seed), library = Library.new(), refused = 0, compared = 0
  var scripts = List.filled_by(script_count, script => Script { name: name_for(script), steps: [] })
  expect is_accepted(edit library, scripts)
  for _ in 0..40 {
    var next = copy scripts
    for _ in 0..rng.between(1, 3) {
      script = rng.below(script_count)
      next[script] = any_script(edit rng, script)
    }

    var fresh = Library.new()
    is_valid = is_accepted(edit fresh, next)
    expect is_accepted(edit library, next) == is_valid
    if not is_valid {
      refused += 1
      continue
    }

    // Prospects are left to go stale while no call is on old code, even as names are reused.
    scripts = next
    if rng.chance(0.5) and library.codes.any(entry => entry?.is_old == true) {
      library.compare_versions()
      plain = plain_outlooks(scripts)
      for script, source in scripts { expect library.outlook_of(script) == plain[source.name] }
      compared += 1
    }

    library.keep_occupied(List.filled(library.codes.size, 0))
    if rng.chance(0.5) { library.retain_names(BitSet.new()) }
  }

  (refused, compared)
}

test "after any upgrades, refusals and prospects are what they'd be from scratch" (seed: Int) {
  set_time_limit(120s)
  _ = run_upgrades(seed)
}

test "those upgrades are often refused, and often compared" {
  outcomes = List.filled_by(10, run_upgrades)
  expect outcomes.sum(each => each.0) > 40 and outcomes.sum(each => each.1) > 80
}

test "scripts that come and go leave nothing behind" {
  var library = Library.new()
  for round in 0..100 {
    scripts = List.filled_by(3, at => Script { name: name_for(3 * round + at), steps: [] })
    expect is_accepted(edit library, scripts)
    library.remove(Set.of(scripts.map(source => source.name)), library.codes.map(_ => BitSet.new()))
  }

  expect library.current.size == 3 and library.codes.size == 4
}
