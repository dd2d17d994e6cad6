// Keeping a checkpoint's name is the author's word that the place means the same. These edits break
// that word in ways that no preview shows, and README.md warns of each.

import callflow { Runtime }
import callflow/script {
  Script, Step, act, checkpoint, finish, invoke, number, set, variable, when,
}
import ./helpers { main_with, rest_of_call, waiting_in }

const hold = act("hold", "hold")
const ship = act("ship", "ship")
const charge = act("charge", "charge", into: "paid")

fn if_equal(name: Str, value: i32, steps: List<Step>) -> Step {
  when(variable(name).equals(number(value)), steps)
}

// Makes the edit while a caller is waiting in an action, and lists what they get after that one.
// Every answer is 0. The frame has to move just if the new version keeps the name `held`.
fn heard_across_edit(before: [Script], action: Str, after: [Script], new_name: Str) -> List<Text> {
  var runtime = Runtime.new(before)
  ticket = waiting_in(edit runtime, action)
  expect runtime.preview(after).totals.is_empty()
  report = runtime.upgrade_protecting(after, ["charge"])
  expect report.moved_frames == Int(new_name == "held")
  expect report.stragglers.size == 1 - report.moved_frames
  runtime.answer(ticket)
  rest_of_call(edit runtime, ticket.call)
}

test "a move skips a test that now comes before the checkpoint, unless it's renamed" {
  (name, heard): (Text, List<Text>) = each(("held", ["ship"]), ("held 2", []))
  before = main_with([charge, hold, checkpoint("held"), if_equal("paid", 1, [ship])])
  after = main_with([charge, if_equal("paid", 1, [hold, checkpoint(name), ship])])
  expect heard_across_edit([before], "hold", [after], name) == heard
}

fn billing(name: Str, converts_first: Bool) -> Script {
  to_cents = set("due", variable("due").times(number(100)))
  steps: List<Step> = if converts_first {
    [to_cents, hold, checkpoint(name)]
  } else {
    [hold, checkpoint(name), to_cents]
  }

  main_with([set("due", number(50))] + steps + [act("charge", "charge", [variable("due")])])
}

test "a move skips or repeats a step that sets a variable, unless the checkpoint is renamed" {
  (name, converted_first, cents) = each(
    ("held", false, 50),
    ("held", true, 500_000),
    ("held 2", false, 5_000),
    ("held 2", true, 5_000),
  )
  (before, after) = (billing("held", converted_first), billing(name, not converted_first))
  expect heard_across_edit([before], "hold", [after], name) == ["charge {cents}"]
}

test "a branch that the caller doesn't take hides a missed action, unless the checkpoint is renamed" {
  (name, heard): (Text, List<Text>) = each(("held", ["ship"]), ("held 2", ["charge", "ship"]))
  (not_vip, again) = (set("vip", number(0)), act("charge", "charge", repeatable: true))
  before = main_with([not_vip, hold, checkpoint("held"), charge, ship])
  after = main_with([
    not_vip,
    if_equal("vip", 0, [again]),
    hold,
    checkpoint(name),
    if_equal("vip", 1, [again]),
    ship,
  ])

  expect heard_across_edit([before], "hold", [after], name) == heard
}

test "a waiting frame takes one script's result for another's, unless the checkpoint is renamed" {
  (name, heard): (Text, List<Text>) = each(("held", ["ship"]), ("held 2", []))
  check = Script { name: "check", steps: [charge, finish(variable("paid"))] }
  declined = Script { name: "declined", steps: [charge, finish(number(1).minus(variable("paid")))] }
  before = main_with([invoke("check", into: "r"), checkpoint("held"), if_equal("r", 1, [ship])])
  after = main_with([invoke("declined", into: "r"), checkpoint(name), if_equal("r", 0, [ship])])
  expect heard_across_edit([before, check], "charge", [after, declined], name) == heard
}

test "so does a branch of the old version that they didn't take" {
  not_vip = set("vip", number(0))
  before = main_with([not_vip, if_equal("vip", 1, [charge]), hold, checkpoint("held"), ship])
  after = main_with([not_vip, charge, hold, checkpoint("held"), ship])
  expect heard_across_edit([before], "hold", [after], "held") == ["ship"]
}
