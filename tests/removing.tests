// Removing scripts while no call needs them.

import callflow { Refusal, RemovalRefusal, Runtime }
import callflow/script { Script, act, checkpoint, finish, invoke, number, variable }
import ./helpers { loaded, main_with, next_action, rest_of_call }
import ../test/support/requests { removal_refusal }

const greeter = main_with([act("greet", "greet")])
const promo = Script { name: "promo", steps: [act("offer", "offer")] }
const terms = Script { name: "terms", steps: [act("read", "terms")] }

fn invoking(name: Str, callees: [Str]) -> Script {
  Script { name, steps: callees.map(callee => invoke(callee)) }
}

fn unknown(script: Str) -> RemovalRefusal { RemovalRefusal { script, reason: :not_installed } }

fn invoked(script: Str, invoker: Str) -> RemovalRefusal {
  RemovalRefusal { script, reason: :invoked_by(invoker) }
}

fn whole_call(edit runtime: Runtime, script: Str) -> List<Text> {
  rest_of_call(edit runtime, runtime.start(script))
}

test "a removed script can't be started, and isn't in memory" {
  var runtime = Runtime.new([greeter, promo])
  runtime.remove([])
  expect loaded(runtime) == ["main 1", "promo 1"]

  runtime.remove(["promo"])
  expect loaded(runtime) == ["main 1"]
  expect runtime.start("promo") fails :unknown_script("promo")
  expect removal_refusal(edit runtime, ["promo"]) == unknown("promo")
  expect whole_call(edit runtime, "main") == ["greet"]
}

test "a script can go once it's edited out, and those that it invoked stay" {
  var runtime = Runtime.new([invoking("main", ["promo"]), invoking("promo", ["terms"]), terms])
  expect removal_refusal(edit runtime, ["promo"]) == invoked("promo", "main")

  _ = runtime.upgrade([main_with([])])
  runtime.remove(["promo"])
  expect loaded(runtime) == ["main 2", "terms 1"]
  expect whole_call(edit runtime, "terms") == ["terms"]
}

fn departments() -> Runtime {
  billing = Script { name: "billing", steps: [finish(number(0)), invoke("terms")] }
  Runtime.new([invoking("sales", ["terms", "promo"]), terms, promo, billing])
}

test "any step counts, and a refusal names the first invoked script and then its first invoker" {
  var runtime = departments()
  expect removal_refusal(edit runtime, ["terms"]) == invoked("terms", "billing")
  expect removal_refusal(edit runtime, ["terms", "billing"]) == invoked("terms", "sales")
  expect removal_refusal(edit runtime, ["terms", "promo"]) == invoked("promo", "sales")
  expect loaded(runtime) == ["billing 1", "promo 1", "sales 1", "terms 1"]
}

test "the first name that isn't installed is refused before anything else" {
  var runtime = departments()
  expect removal_refusal(edit runtime, ["terms", "xmas", "easter"]) == unknown("easter")
  expect removal_refusal(edit runtime, ["billing", "xmas"]) == unknown("xmas")
  expect removal_refusal(edit runtime, ["easter", "Xmas"]) == unknown("Xmas")
  expect runtime.start("billing") succeeds
}

test "scripts that are removed together may invoke each other, and a name may be given twice" {
  var runtime = Runtime.new([invoking("menu", ["help"]), invoking("help", ["menu", "help"])])
  expect removal_refusal(edit runtime, ["help"]) == invoked("help", "menu")
  runtime.remove(["help", "menu", "help"])
  expect loaded(runtime) == []
}

test "a removed script can't be invoked, and its name can start again with other parameters" {
  var runtime = Runtime.new([greeter, Script { ..promo, steps: [] }])
  _ = runtime.upgrade([promo])
  expect loaded(runtime) == ["main 1", "promo 2"]
  runtime.remove(["promo"])

  main = invoking("main", ["promo"])
  expect runtime.preview([main]) fails Refusal { script: "main", flaw: :unknown_script("promo") }
  expect runtime.upgrade([main]) fails Refusal { script: "main", flaw: :unknown_script("promo") }

  steps = [act("offer", "offer", [variable("percent")])]
  report = runtime.upgrade([
    Script { name: "promo", parameters: ["percent"], steps },
    main_with([invoke("promo", [number(10)])]),
  ])

  expect report.changed == ["promo", "main"]
  expect loaded(runtime) == ["main 2", "promo 1"]
  expect whole_call(edit runtime, "main") == ["offer 10"]
}

test "a script that comes back just as it was is new" {
  var runtime = Runtime.new([promo])
  runtime.remove(["promo"])
  expect runtime.upgrade([promo]).changed == ["promo"]
  expect loaded(runtime) == ["promo 1"] and whole_call(edit runtime, "promo") == ["offer"]
}

fn shipping(text: Str) -> Script {
  main_with([act("hold"), checkpoint("held"), act("ship", text)])
}

test "a caller in another script keeps their ticket, and moves at the next upgrade" {
  var runtime = Runtime.new([shipping("old ship"), promo])
  hold = next_action(edit runtime, runtime.start("main"))
  runtime.remove(["promo"])

  report = runtime.upgrade([shipping("new ship")])
  expect report.moved_frames == 1 and report.stragglers.is_empty()
  runtime.answer(hold.ticket)
  expect rest_of_call(edit runtime, hold.ticket.call) == ["new ship"]
}

test "a refusal says why in words" {
  expect "{unknown("xmas")}" == "the script xmas isn't installed"
  expect "{invoked("promo", "main")}" == "the script promo is invoked by main"
}
