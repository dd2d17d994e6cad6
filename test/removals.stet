// No call can run during a removal. This times some among 50,000 calls and in large programs, and
// panics if one comes out wrong or stalls.

import callflow { RemovalRefusal, Runtime }
import callflow/script { Script, act, invoke, number, variable, when }
import ./support/center { main_hold, name_of, script_count, script_for, tier_size }
import ./support/requests { removal_refusal }

const caller_count = 50_000

// This leaves room for a slow or busy machine.
const time_limit = 3s

const promo = Script { name: "promo", steps: [act("offer")] }

fn time_removal(label: Str, edit runtime: Runtime, scripts: [Text], expected: RemovalRefusal?) {
  start = Clock.monotonic()
  refusal = removal_refusal(edit runtime, scripts)
  elapsed = Clock.monotonic() - start
  Console.print("{label.pad_end(60)}{elapsed.ms()} ms")
  if refusal != expected { panic("wrong: {label}") }
  if elapsed >= time_limit { panic("stalled: {label}") }
}

// Starts a call, and leaves it waiting on the action after this many.
fn add_caller(edit runtime: Runtime, script: Str, arguments: [Int], answers: Int) {
  call = runtime.start(script, arguments.map(n => n))
  for done in 0..=answers {
    :action(action) = runtime.run(call) else return
    if done < answers { runtime.answer(action.ticket, done) }
  }
}

fn time_call_center() {
  scripts = List.filled_by(script_count, index => script_for(index, 1))
  var runtime = Runtime.new(scripts + [promo]), line = 0
  while runtime.call_count() < caller_count {
    add_caller(edit runtime, name_of(line % tier_size), [line * 17, 30], line % 40)
    line += 1
  }

  time_removal("a promotion, in the call center", edit runtime, ["promo"], none)
  in_use = RemovalRefusal { script: name_of(main_hold), reason: :in_use }
  time_removal("a refusal of every script", edit runtime, scripts.map(each => each.name), in_use)
}

fn time_deep_calls(depth: Int) {
  left = variable("left")
  deeper = invoke("dive", [left.minus(number(1))])
  steps = [when(left.is_above(number(1)), [deeper], [act("hold", repeatable: true)])]
  var runtime = Runtime.new([Script { name: "dive", parameters: ["left"], steps }, promo])
  for _ in 0..caller_count { add_caller(edit runtime, "dive", [depth], 0) }
  time_removal("a promotion, with every call {depth} frames deep", edit runtime, ["promo"], none)
}

// A caller is left on each of 20 old versions of a menu that invokes every option.
fn time_old_menus(options: Int) {
  names = List.filled_by(options, at => "option {at}")
  choices = names.map(name => when(number(0).equals(number(1)), [invoke(name)]))
  var runtime = Runtime.new(names.map(name => Script { name, steps: [] }))
  for version in 0..20 {
    _ = runtime.upgrade([Script { name: "menu", steps: copy choices + [act("hold", "{version}")] }])
    add_caller(edit runtime, "menu", [], 0)
  }

  _ = runtime.upgrade([Script { name: "menu", steps: [] }])
  time_removal("{options} options that old menus have passed", edit runtime, names, none)
}

fn time_long_chain(length: Int) {
  names = List.filled_by(length, at => "script {at}")
  chain =
    List.filled_by(length, at => Script { name: names[at], steps: [invoke(names[max(at - 1, 0)])] })
  var runtime = Runtime.new(chain + [promo])
  time_removal("a promotion, among {length} scripts", edit runtime, ["promo"], none)
  invoked = RemovalRefusal { script: names[length - 2], reason: :invoked_by(names[length - 1]) }
  time_removal("a refusal of all but one", edit runtime, names[..length - 1], invoked)
  time_removal("all of them", edit runtime, names, none)
  if not runtime.loaded_versions().is_empty() { panic("wrong: what's left") }
}

fn main() {
  time_call_center()
  time_deep_calls(100)
  time_old_menus(5_000)
  time_long_chain(100_000)
}
