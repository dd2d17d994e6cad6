import ../script {
  Script, Step, act, checkpoint, finish, leave_loop, number, repeat, repeat_while, set, variable,
  when,
}
import ./compiler { compile }
import ./refusal { Refusal }

fn with_parameter(steps: List<Step>) -> Script { Script { name: "a", parameters: ["p"], steps } }

const p_is_zero = variable("p").equals(number(0))
const set_x = set("x", number(1))
const read_x = finish(variable("x"))

test "a variable that's set on every path can be read" {
  steps: List<Step> = each(
    [set_x, read_x],
    [when(p_is_zero, [set_x], [set_x]), read_x],
    [when(p_is_zero, [set_x], [finish(number(0))]), read_x],
    [repeat([set_x, when(p_is_zero, [leave_loop()])]), read_x],
  )

  expect compile(with_parameter(steps)) succeeds
}

test "a variable that some path leaves unset can't be read" {
  steps: List<Step> = each(
    [read_x],
    [set("x", variable("x").plus(number(1)))],
    [when(p_is_zero, [set_x]), read_x],
    [repeat_while(p_is_zero, [set_x]), read_x],
    [repeat([when(p_is_zero, [read_x]), set_x])],
  )

  expect compile(with_parameter(steps)) fails Refusal { script: "a", flaw: :may_be_unset("x") }
}

fn needs(steps: List<Step>) -> List<Text> {
  code = compile(with_parameter([set_x] + steps))
  code.checkpoints["here"].needs.map(slot => code.name_of(slot))
}

const here = checkpoint("here")

test "a checkpoint needs the variables that may be read before they're written again" {
  expect needs([here]) == []
  expect needs([here, read_x]) == ["x"]
  expect needs([here, set_x, read_x]) == []
  expect needs([here, act("ask", into: "x"), read_x]) == []
  expect needs([here, act("ask", "", [variable("x")], into: "x")]) == ["x"]
  expect needs([here, when(p_is_zero, [set_x]), read_x]) == ["p", "x"]
  expect needs([repeat([act("say", "", [variable("x")]), here])]) == ["x"]
  expect needs([when(p_is_zero, [here], [read_x])]) == []
}
