// No call can run during a removal. This times some among 50,000 calls and in large programs, and
// panics if one comes out wrong or stalls.

import callflow { RemovalRefusal, Runtime }
import callflow/script { Script, act, invoke, number, variable, when }
import ./support/center { all_scripts, main_hold, name_of }
import ./support/checks { timed, verify, without_a_stall }
import ./support/requests { add_caller, fill_center, removal_refusal }

const caller_count = 50_000

const promo = Script { name: "promo", steps: [act("offer")] }

fn check_removal(label: Str, edit runtime: Runtime, scripts: [Text], expected: RemovalRefusal?) {
  refusal = timed(label, without_a_stall, () => removal_refusal(edit runtime, scripts))
  verify(refusal == expected, label)
}

fn time_call_center() {
  scripts = all_scripts(1)
  var runtime = Runtime.new(scripts + [promo])
  fill_center(edit runtime, caller_count)
  check_removal("a promotion, in the call center", edit runtime, ["promo"], none)
  in_use = RemovalRefusal { script: name_of(main_hold), reason: :in_use }
  check_removal("a refusal of every script", edit runtime, scripts.map(each => each.name), in_use)
}

fn time_deep_calls(depth: Int) {
  left = variable("left")
  deeper = invoke("dive", [left.minus(number(1))])
  steps = [when(left.is_above(number(1)), [deeper], [act("hold", repeatable: true)])]
  var runtime = Runtime.new([Script { name: "dive", parameters: ["left"], steps }, promo])
  for _ in 0..caller_count { add_caller(edit runtime, "dive", [depth], 0) }
  check_removal("a promotion, with every call {depth} frames deep", edit runtime, ["promo"], none)
}

// A caller is left on each of 20 old versions of a menu that invokes every option.
fn time_old_menus(options: Int) {
  names = List.filled_by(options, at => "option {at}")
  choices = names.map(name => when(number(0).equals(number(1)), [invoke(name)]))
  var runtime = Runtime.new(names.map(name => Script { name, steps: [] }))
  for version in 0..20 {
    _ = runtime.upgrade([Script { name: "menu", steps: copy choices + [act("hold", "{version}")] }])
    add_caller(edit runtime, "menu", [], 0)
  }

  _ = runtime.upgrade([Script { name: "menu", steps: [] }])
  check_removal("{options} options that old menus have passed", edit runtime, names, none)
}

fn time_long_chain(length: Int) {
  names = List.filled_by(length, at => "script {at}")
  chain =
    List.filled_by(length, at => Script { name: names[at], steps: [invoke(names[max(at - 1, 0)])] })
  var runtime = Runtime.new(chain + [promo])
  check_removal("a promotion, among {length} scripts", edit runtime, ["promo"], none)
  invoked = RemovalRefusal { script: names[length - 2], reason: :invoked_by(names[length - 1]) }
  check_removal("a refusal of all but one", edit runtime, names[..length - 1], invoked)
  check_removal("all of them", edit runtime, names, none)
  verify(runtime.loaded_versions().is_empty(), "what's left")
}

fn main() {
  time_call_center()
  time_deep_calls(100)
  time_old_menus(5_000)
  time_long_chain(100_000)
}
