import ../script {
  Script, Step, finish, leave_loop, number, repeat, repeat_while, set, variable, when,
}
import ./compiler { compile }
import ./refusal { Refusal }

fn with_parameter(steps: List<Step>) -> Script { Script { name: "a", parameters: ["p"], steps } }

const p_is_zero = variable("p").equals(number(0))
const set_x = set("x", number(1))
const read_x = finish(variable("x"))

test "a variable that's set on every path can be read" {
  steps: List<Step> = each(
    [set_x, read_x],
    [when(p_is_zero, [set_x], [set_x]), read_x],
    [when(p_is_zero, [set_x], [finish(number(0))]), read_x],
    [repeat([set_x, when(p_is_zero, [leave_loop()])]), read_x],
  )

  expect compile(with_parameter(steps)) succeeds
}

test "a variable that some path leaves unset can't be read" {
  steps: List<Step> = each(
    [read_x],
    [set("x", variable("x").plus(number(1)))],
    [when(p_is_zero, [set_x]), read_x],
    [repeat_while(p_is_zero, [set_x]), read_x],
    [repeat([when(p_is_zero, [read_x]), set_x])],
  )

  expect compile(with_parameter(steps)) fails Refusal { script: "a", flaw: :may_be_unset("x") }
}
