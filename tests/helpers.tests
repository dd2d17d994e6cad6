import callflow { Action, CallId, Runtime }
import callflow/script { Script, Step }

// Runs a call to its next event, which has to be an action.
pub fn next_action(edit runtime: Runtime, call: CallId) -> Action {
  :action(action) = runtime.run(call) else panic("the call didn't issue an action")
  action
}

// Answers each of a call's actions with 0 until it ends, and lists their texts and numbers.
pub fn rest_of_call(edit runtime: Runtime, call: CallId) -> List<Text> {
  var heard = List<Text>()
  while runtime.run(call) is :action(action) {
    heard.push(action.text() + action.numbers.map(n => " {n}").join(""))
    runtime.answer(action.ticket, 0)
  }

  heard
}

pub fn loaded(runtime: Runtime) -> List<Text> {
  runtime.loaded_versions().map(code => "{code.script} {code.version}")
}

pub fn main_with(steps: List<Step>) -> Script { Script { name: "main", steps } }
