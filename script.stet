// The calls that build a script. A script is plain data until a Runtime installs it.

pub module

const max_number = 999_999_999_999_999_999

// What a variable holds: a whole number of up to 18 digits.
pub type Number = Int where -max_number <= it <= max_number

pub type Operator = plus | minus | times | divided_by | remainder
pub type Expression = number(Number) | variable(Text) | arithmetic(Operator, Expression, Expression)

pub type Condition =
  | less(Expression, Expression)
  | equal(Expression, Expression)
  | opposite(Condition)
  | both(Condition, Condition)

// The part of an action that's the same each time that it's issued.
pub data Prompt { name: Text, text: Text, is_repeatable: Bool }

pub data Fallback { variable: Text, value: Expression }

pub type Step =
  | set(Text, Expression)
  | when(Condition, List<Step>, List<Step>)
  | repeat(List<Step>)
  | leave_loop
  | act(Prompt, List<Expression>, Text?)
  | invoke(Text, List<Expression>, Text?)
  | finish(Expression)
  | checkpoint(Text, List<Fallback>)

pub data Script { name: Text, parameters: List<Text> = [], steps: List<Step> }

pub fn number(value: Number) -> Expression { :number(value) }
pub fn variable(name: Str) -> Expression { :variable(name) }

pub fn Expression.plus(take self, take other: Expression) -> Expression {
  :arithmetic(:plus, self, other)
}

pub fn Expression.minus(take self, take other: Expression) -> Expression {
  :arithmetic(:minus, self, other)
}

pub fn Expression.times(take self, take other: Expression) -> Expression {
  :arithmetic(:times, self, other)
}

// Rounds toward 0.
pub fn Expression.divided_by(take self, take other: Expression) -> Expression {
  :arithmetic(:divided_by, self, other)
}

// The result has the sign of self.
pub fn Expression.remainder(take self, take other: Expression) -> Expression {
  :arithmetic(:remainder, self, other)
}

pub fn Expression.equals(take self, take other: Expression) -> Condition { :equal(self, other) }
pub fn Expression.is_below(take self, take other: Expression) -> Condition { :less(self, other) }
pub fn Expression.is_above(take self, take other: Expression) -> Condition { :less(other, self) }
pub fn Condition.negated(take self) -> Condition { :opposite(self) }

// Tests `other` only if self holds.
pub fn Condition.and_also(take self, take other: Condition) -> Condition { :both(self, other) }

// Tests `other` only if self doesn't hold.
pub fn Condition.or_else(take self, take other: Condition) -> Condition {
  @negated().and_also(other.negated()).negated()
}

// Gives a variable a value. Variables need no declaration, and each frame has its own.
pub fn set(name: Str, take value: Expression) -> Step { :set(name, value) }

pub fn when(
  take condition: Condition,
  take steps: List<Step>,
  take otherwise: List<Step> = [],
) -> Step {
  :when(condition, steps, otherwise)
}

// Runs the steps over and over, until one of them leaves the loop or finishes the script.
pub fn repeat(take steps: List<Step>) -> Step { :repeat(steps) }

pub fn repeat_while(take condition: Condition, take steps: List<Step>) -> Step {
  :repeat([when(condition, steps, [leave_loop()])])
}

// Leaves the innermost loop.
pub fn leave_loop() -> Step { :leave_loop }

// Asks the host to do something, and pauses until it answers. The answer goes in `into`.
//
// Unless it's repeatable, an action of this name is issued at most once in a call. If an upgrade
// brings the call to it again, the script gets the first answer, and the host isn't asked. At the
// 100th such skip with no action issued between, the call faults with :stuck instead.
//
// A frame doesn't move to a version that could ask the host for it again, unless its own version
// could too. README.md says where a repeatable action can still come again.
pub fn act(
  name: Str,
  text: Str = "",
  take numbers: List<Expression> = [],
  take into: Text? = none,
  repeatable: Bool = false,
) -> Step {
  :act(Prompt { name, text, is_repeatable: repeatable }, numbers, into)
}

// Runs the newest version of another script, or of this one, and puts its result in `into`.
pub fn invoke(script: Str, take arguments: List<Expression> = [], take into: Text? = none) -> Step {
  :invoke(script, arguments, into)
}

// Ends the script with a result. A script that runs out of steps finishes with 0.
pub fn finish(take value: Expression) -> Step { :finish(value) }

// Marks a place where a frame may move to another version that has a checkpoint of the same name.
// Keeping the name is your word that here the variables mean the same, and the caller has passed
// the same tests. Nothing checks that, so rename it if an edit makes it untrue.
pub fn checkpoint(name: Str, take fallbacks: List<Fallback> = []) -> Step {
  :checkpoint(name, fallbacks)
}

// Gives a value to a variable that an arriving frame has none for. The expression reads the
// variables of the version that the frame is leaving. If it reads one that has no value, or faults,
// the checkpoint's next fallback for the variable is tried.
pub fn fallback(name: Str, take value: Expression) -> Fallback {
  Fallback { variable: name, value }
}
