// Why a script can't be installed, or can't be removed.

pub type Flaw =
  | given_twice
  | parameters_changed
  | parameter_twice(Text)
  | checkpoint_twice(Text)
  | no_loop_to_leave
  | nested_too_deeply
  | may_be_unset(Text)
  | may_repeat(Text)
  | unknown_script(Text)
  | wrong_argument_count(Text)

pub data Refusal { script: Text, flaw: Flaw }

Refusal is Shown {
  fn text(self) -> Text {
    reason = match @flaw {
      :given_twice => "is given twice"
      :parameters_changed => "has different parameters from its installed version"
      :parameter_twice(name) => "has two parameters named {name}"
      :checkpoint_twice(name) => "has two checkpoints named {name}"
      :no_loop_to_leave => "leaves a loop that it isn't in"
      :nested_too_deeply => "nests its steps or expressions over 2,000 deep"
      :may_be_unset(name) => "may read {name} before it has a value"
      :may_repeat(name) => "may reach the action {name} twice, and it isn't marked repeatable"
      :unknown_script(name) => "invokes {name}, which isn't installed"
      :wrong_argument_count(name) => "invokes {name} with the wrong number of arguments"
    }

    "the script {@script} {reason}"
  }
}

pub type RemovalReason =
  | not_installed
  | invoked_by(Text)  // The current version of this script, which is staying.
  | in_use            // A call is in it, or could still invoke it. Try again later.

pub data RemovalRefusal { script: Text, reason: RemovalReason }

RemovalRefusal is Shown {
  fn text(self) -> Text {
    match @reason {
      :not_installed => "the script {@script} isn't installed"
      :invoked_by(invoker) => "the script {@script} is invoked by {invoker}"
      :in_use => "the script {@script} is still needed by a call in progress"
    }
  }
}
