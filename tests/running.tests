import callflow { Event, Limits, Refusal, Runtime }
import callflow/script {
  Expression, Number, Script, Step, finish, invoke, number, repeat, repeat_while, set, variable,
  when,
}

const n = variable("n")
const largest = 999_999_999_999_999_999

fn outcome(steps: List<Step>) -> Event {
  var runtime = Runtime.new([Script { name: "main", steps }])
  runtime.run(runtime.start("main"))
}

fn value_of(expression: Expression) -> Event { outcome([finish(expression)]) }

test value_of {
  number(2).plus(number(3)).times(number(1).minus(number(5))) => :finished(-20)
  number(-7).divided_by(number(2))                            => :finished(-3)
  number(-7).remainder(number(2))                             => :finished(-1)
  number(largest - 1).plus(number(1))                         => :finished(largest)
  number(largest).plus(number(1))                             => :faulted(:overflow, "main")
  number(-largest).minus(number(1))                           => :faulted(:overflow, "main")
  number(largest).times(number(2))                            => :faulted(:overflow, "main")
  number(largest).times(number(largest))                      => :faulted(:overflow, "main")
  number(1).divided_by(number(0))                             => :faulted(:division_by_zero, "main")
  number(1).remainder(number(0))                              => :faulted(:division_by_zero, "main")
}

test "a condition's second half is tested only if it matters" {
  yes = number(1).is_above(number(0))
  faulty = number(1).divided_by(number(0)).equals(number(0))
  expect outcome([when(yes.or_else(faulty), [finish(number(1))])]) == :finished(1)
  expect outcome([when(yes.negated().and_also(faulty), [finish(number(1))])]) == :finished(0)
}

const triangle = Script {
  name: "triangle",
  parameters: ["n"],
  steps: [
    when(n.equals(number(0)), [finish(number(0))]),
    invoke("triangle", [n.minus(number(1))], into: "rest"),
    finish(variable("rest").plus(n)),
  ],
}

test "a script may invoke itself, up to the limit on frames" {
  var runtime = Runtime.new([triangle], Limits { max_frames: 11 })
  expect runtime.run(runtime.start("triangle", [10])) == :finished(55)
  expect runtime.run(runtime.start("triangle", [11])) == :faulted(:too_deep, "triangle")
  expect runtime.call_count() == 0
}

test "a deep recursion keeps its frames, wherever it pauses" {
  var runtime = Runtime.new([triangle], Limits { steps_per_run: each(7, 40, 1_000) })
  call = runtime.start("triangle", [100])
  var event = runtime.run(call)
  while event == :busy { event = runtime.run(call) }
  expect event == :finished(5_050)
}

test "a long run is cut into slices, and carries on where it stopped" {
  main = Script {
    name: "main",
    steps: [
      set("n", number(0)),
      repeat_while(n.is_below(number(3)), [set("n", n.plus(number(1)))]),
      invoke("triangle", [n], into: "n"),
      finish(n),
    ],
  }

  var runtime = Runtime.new([main, triangle], Limits { steps_per_run: 2 })
  call = runtime.start("main")
  for _ in 0..3 { expect runtime.run(call) == :busy }
  expect runtime.run(call) == :finished(6)
}

test "a call that has ended can't be mistaken for a later one" {
  var runtime = Runtime.new([Script { name: "spin", steps: [repeat([])] }])
  first = runtime.start("spin")
  expect runtime.hang_up(first)
  second = runtime.start("spin")
  expect not runtime.hang_up(first)
  expect runtime.run(first) fails :unknown_call
  expect runtime.run(second) == :busy
}

test "a script is started or invoked only by its name and with its arguments" {
  var runtime = Runtime.new([triangle])
  expect runtime.start("square") fails :unknown_script("square")
  expect runtime.start("triangle") fails :wrong_argument_count("triangle")

  main = Script { name: "main", steps: [invoke("triangle")] }
  expect Runtime.new([main]) fails Refusal { script: "main", flaw: :unknown_script("triangle") }
  expect Runtime.new([main, triangle]) fails Refusal {
    script: "main",
    flaw: :wrong_argument_count("triangle"),
  }

  expect Runtime.new([triangle, triangle]) fails Refusal { script: "triangle", flaw: :given_twice }
}

test "a refusal says which script is at fault, and why" {
  _ = Runtime.new([Script { name: "hold", steps: [finish(n)] }]) catch refusal {
    expect "{refusal}" == "the script hold may read n before it has a value"
    return
  }

  panic("the script was accepted")
}
