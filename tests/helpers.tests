import callflow { Action, CallId, Runtime, Ticket }
import callflow/script { Script, Step }

// Runs a call to its next event, which has to be an action.
pub fn next_action(edit runtime: Runtime, call: CallId) -> Action {
  :action(action) = runtime.run(call) else panic("the call didn't issue an action")
  action
}

// Starts a call in `main`, and gives its actions this answer until it's waiting in the named one.
pub fn waiting_in(edit runtime: Runtime, name: Str, answer: u8 = 0) -> Ticket {
  call = runtime.start("main")
  for _ in 0..10 {
    action = next_action(edit runtime, call)
    if action.name() == name { return action.ticket }
    runtime.answer(action.ticket, answer)
  }

  panic("the call didn't come to {name}")
}

// Answers each of a call's actions with 0 until it ends, and lists their texts and numbers.
pub fn rest_of_call(edit runtime: Runtime, call: CallId) -> List<Text> {
  run_to_end(edit runtime, call, 0)
    .map(action => action.text() + action.numbers.map(n => " {n}").join(""))
}

// Answers an action and all that follow it with 1, and names those that followed.
pub fn names_after(edit runtime: Runtime, ticket: Ticket) -> List<Text> {
  runtime.answer(ticket, 1)
  run_to_end(edit runtime, ticket.call, 1).map(action => Text(action.name()))
}

fn run_to_end(edit runtime: Runtime, call: CallId, answer: u8) -> List<Action> {
  var actions = List<Action>()
  while runtime.run(call) is :action(action) {
    runtime.answer(action.ticket, answer)
    actions.push(action)
  }

  actions
}

pub fn loaded(runtime: Runtime) -> List<Text> {
  runtime.loaded_versions().map(code => "{code.script} {code.version}")
}

pub fn main_with(steps: List<Step>) -> Script { Script { name: "main", steps } }
