// No call can run during a preview or a protected upgrade. This times both among 50,000 calls, and
// panics if a count comes out wrong or either stalls.

import callflow { Runtime, WouldMiss }
import callflow/script { Script, act, checkpoint, invoke, number, variable, when }
import ./support/center { all_scripts, main_hold, name_of, script_for, tier_size }
import ./support/checks { timed, verify, without_a_stall }
import ./support/requests { add_caller, fill_center }

const caller_count = 50_000

// Previews the scripts, protects the first action with a total if there is one, and then makes the
// upgrade while protecting one that nobody has. Returns the actions that had totals.
fn time_all(label: Str, edit runtime: Runtime, scripts: [Script]) -> List<Text> {
  preview = timed("{label}: a preview", without_a_stall, () => runtime.preview(scripts))
  if preview.totals.first() is some(total) {
    is_refused = timed("{label}: a refusal", without_a_stall, () => {
      _ = runtime.upgrade_protecting(scripts, [total.action]) catch WouldMiss(_) { return true }
      false
    })

    verify(is_refused, "the refusal")
  }

  report = timed(
    "{label}: a protected upgrade",
    without_a_stall,
    () => runtime.upgrade_protecting(scripts, ["refund"]),
  )
  verify(report == preview.report, "the report")
  verify(runtime.loaded_versions() == preview.loaded_versions, "the versions")
  preview.totals.map(total => total.action)
}

fn time_call_center() {
  var runtime = Runtime.new(all_scripts(3))
  fill_center(edit runtime, caller_count)

  // Version 4 of each script drops a survey.
  missed = time_all("the hold routine", edit runtime, [script_for(main_hold, 4)])
  verify(missed == ["{name_of(main_hold)} survey 3"], "the hold routine's survey")
  surveys = time_all("every script", edit runtime, all_scripts(4))
  verify(
    surveys.size > tier_size and surveys.all(action => action.ends_with("survey 3")),
    "the surveys",
  )
}

// Each option has its own checkpoint, and a caller goes straight to the one that they dialed.
fn menu(prefix: Str, options: Int) -> Script {
  steps = List.filled_by(options, at => when(variable("key").is_below(number(at + 1)), [
    act("{prefix} {at}", repeatable: true),
    checkpoint("heard {at}"),
  ]))

  Script { name: "menu", parameters: ["key"], steps }
}

// Each caller would miss the earlier options by their new names, and the later by their old ones.
fn time_long_menu(options: Int) {
  var runtime = Runtime.new([menu("option", options)])
  for line in 0..caller_count { add_caller(edit runtime, "menu", [line % options], 0) }
  missed = time_all("renaming {options} options", edit runtime, [menu("choice", options)])
  verify(missed.size == 2 * options - 1, "each new name, and each old one after the first")
}

// Every caller would miss all of a long chain of scripts.
fn time_dropped_chain(length: Int) {
  chain = List.filled_by(length, at => Script {
    name: "script {at}",
    steps: List.filled_by(10, question => act("ask {at} {question}")) + [invoke("script {at + 1}")],
  })

  main = Script { name: "main", steps: [act("hold"), checkpoint("held")] }
  last = Script { name: "script {length}", steps: [] }
  var runtime =
    Runtime.new(chain + [last, Script { ..main, steps: main.steps + [invoke("script 0")] }])
  for _ in 0..caller_count { add_caller(edit runtime, "main", [], 0) }
  missed = time_all("dropping {length} scripts", edit runtime, [main])
  verify(missed.size == 10 * length, "every question")
}

// The callers are partway through a long survey when the thanks at its end are dropped.
fn time_long_histories(questions: Int) {
  steps = List
    .filled_by(questions, at => [act("ask {at}"), checkpoint("asked {at}")])
    .flat_map(part => copy part[..])
  var runtime = Runtime.new([Script { name: "survey", steps: steps + [act("thank")] }])
  for line in 0..caller_count { add_caller(edit runtime, "survey", [], line % questions) }
  missed =
    time_all("after up to {questions} questions", edit runtime, [Script { name: "survey", steps }])
  verify(missed == ["thank"], "the thanks")
}

fn main() {
  time_call_center()
  time_long_menu(5_000)
  time_dropped_chain(10_000)
  time_long_histories(500)
}
