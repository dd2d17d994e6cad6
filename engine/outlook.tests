import ../script { Script, Step, act, checkpoint, finish, invoke, leave_loop, number, repeat, when }
import ./actions { Name }
import ./compiler { compile }
import ./history { History }
import ./reopening { Ranks, Search }

const maybe = number(1).equals(number(1))
const here = checkpoint("here")
const charge = act("charge")
const retry = act("charge", repeatable: true)

const others = [
  Script { name: "outer", steps: [invoke("pay")] },
  Script { name: "pay", steps: [checkpoint("paying"), retry] },
  Script { name: "forever", steps: [repeat([act("music", repeatable: true)])] },
  Script { name: "bottomless", steps: [invoke("bottomless")] },
  Script { name: "recursive", steps: [when(maybe, [invoke("recursive"), retry])] },
  Script { name: "ping", steps: [when(maybe, [invoke("pong")], [invoke("outer")])] },
  Script { name: "pong", steps: [invoke("ping")] },
]

const charge_name = 0

// Compiles a script, and numbers its actions and the scripts that it invokes, of which main is
// last.
fn linked(source: Script) -> Bytecode {
  var code = compile(source)
  for edit request in code.requests {
    name: Name = if request.prompt.name == "charge" { charge_name } else { 1 }
    request.action = marked(name, not request.prompt.is_repeatable)
  }

  for edit invocation in code.invocations {
    invocation.callee =
      u32(others.find_where(other => other.name == invocation.script) else others.size)
  }

  code
}

// Whether moving from one version's `here` to the other's reopens `charge`, for a call that has
// been issued it with each of these marks.
fn is_reopened(from: List<Step>, to: List<Step>, marks: [Bool] = [true]) -> Bool {
  var history = History.new()
  for is_repeatable in marks {
    _ = history.answer(history.issued, 0)
    _ = history.reach(marked(charge_name, not is_repeatable))
  }

  before = linked(Script { name: "main", steps: from })
  after = linked(Script { name: "main", steps: to })
  var algebra = Algebra.new(), search = Search.new()
  reopened = reopened_at_checkpoints(before, after, prospects_with(after), edit algebra)
  search.reopened_action(reopened[index_of_here(before)], history, SharedSet.new(), Ranks.new())
    == charge_name
}

fn prospects_with(main: Bytecode) -> List<Prospect> {
  compiled = others.map(source => linked(source))
  var program = List<read Bytecode>(), prospects = List<Prospect>(), algebra = Algebra.new()
  for code in compiled { program.push(code) }
  program.push(main)
  _ = revise_prospects(
    program,
    InvocationGraph.new(program),
    List.filled(program.size, true),
    edit prospects,
    edit algebra,
  )
  prospects
}

fn index_of_here(code: Bytecode) -> Size { code.checkpoints.position("here") else panic("no here") }

test "an action could be reached down any branch, round a loop or through invocations" {
  steps: List<Step> = each(
    [here, retry],
    [here, when(maybe, [], [retry])],
    [here, checkpoint("later"), retry],
    [repeat([checkpoint("earlier"), retry, here, checkpoint("later")])],
    [here, invoke("outer")],
    [here, checkpoint("later"), invoke("outer")],
    [here, invoke("recursive")],
    [here, invoke("ping")],
    [here, invoke("pong")],
    [retry, here, invoke("main")],
    [here, when(maybe, [invoke("forever")]), retry],
  )

  expect is_reopened([here], steps)
  expect not is_reopened(steps, [here, retry])
}

test "it can't be reached behind the checkpoint, or past a step that never goes on" {
  steps: List<Step> = each(
    [retry, here],
    [when(maybe, [here], [checkpoint("later"), retry])],
    [repeat([retry, here, leave_loop()])],
    [here, finish(number(0)), retry],
    [here, repeat([]), retry],
    [here, invoke("forever"), retry],
    [here, invoke("bottomless"), retry],
  )

  expect not is_reopened([here], steps)
  expect is_reopened(steps, [here, retry])
}

test "a one-time action asks the host unless it has been issued as one-time" {
  (marks, asks): (List<Bool>, Bool) =
    each(([true], true), ([false], false), ([true, false], false), ([false, true], false))
  expect is_reopened([here], [here, charge], marks) == asks
  expect is_reopened([here, charge], [here, retry], marks) == not asks
  expect not is_reopened([here, retry], [here, charge], marks)
}

test "an action that hasn't been issued isn't reopened" {
  expect not is_reopened([here], [here, retry], [])
}

test "a script's steps count even if its start doesn't lead to them" {
  (steps, is_reached, is_counted): (List<Step>, Bool, Bool) = each(
    ([retry, here], true, true),
    ([invoke("pong"), here], true, true),
    ([when(maybe, [invoke("main")], [retry])], true, true),
    ([invoke("forever"), retry], false, true),
    ([finish(number(0)), here, retry], false, true),
    ([repeat([]), invoke("outer")], false, true),
    ([invoke("forever"), charge], false, false),
  )

  code = linked(Script { name: "main", steps })
  prospects = prospects_with(code)
  action = marked(charge_name, false)
  expect prospects[others.size].reach.has(action) == is_reached
  var algebra = Algebra.new()
  expect actions_of_steps(code, prospects, edit algebra).has(action) == is_counted
}
