# callflow

callflow runs a call center's scripts, and lets you replace them while thousands of callers are paused
inside. A shift lead can change a greeting or the hold music without dropping anyone's call.

You build each script from steps, and your program, the *host*, carries out the *actions* that it asks
for, such as playing a tune or charging a card. The package does no input or output itself. A call has
a *frame* for each script that it's in. When you upgrade, each frame moves to the new version at a
*checkpoint* that both versions have, or else carries on in the old one, and you're told which.

Before you upgrade live calls, read [Edits that can hurt a caller](#edits-that-can-hurt-a-caller).

## Try it
These commands make a program beside this folder, if this one is named callflow. `acme` can be any
scope that you like. Adding the package can take a few minutes, since some of its proofs are made again.

```sh
stet new hold tool empty
cd hold
stet add ../callflow acme/callflow
```

Put this in src/main.stet, and run it with `stet run`. It changes the music while a caller is holding.

```stet
import acme/callflow { Runtime }
import acme/callflow/script { Script, act, checkpoint, number, repeat_while, variable }

fn hold(tune: Str) -> Script {
  Script {
    name: "hold",
    parameters: ["place"],
    steps: [
      act("greet", "Thanks for calling."),
      repeat_while(variable("place").is_above(number(0)), [
        act("music", tune, into: "place", repeatable: true),
        checkpoint("waiting"),
      ]),
    ],
  }
}

fn main() {
  var runtime = Runtime.new([hold("Pan pipes")]), place = 3
  call = runtime.start("hold", [place])
  loop {
    match runtime.run(call) {
      :action(action) => {
        Console.print(action.text())
        if action.name() == "music" { place -= 1 }

        // The shift lead changes the music while it's playing.
        if place == 2 {
          report = runtime.upgrade([hold("Jazz")])
          Console.print("{report.moved_frames} moved, {report.stragglers.size} on old code")
        }

        runtime.answer(action.ticket, place)
      }
      :busy => {}
      :finished(_) => break
      :faulted(fault, name) => {
        Log.line("{name} ran into {fault}")
        break
      }
    }
  }
}
```
```text
Thanks for calling.
Pan pipes
1 moved, 0 on old code
Jazz
Jazz
```

demo/main.stet has three callers, one of whom is left behind until a fallback lets her move. In this
folder, `stet run demo/main.stet` runs it.

## What's proved
The compiler proves these for any scripts, any calls and any order of requests, unless the package
panics. The proofs are about compiled scripts, and take on trust what an invoked script could issue and
whether it could finish. The next section lists what's only tested.

**Actions**
- In one call, `run` never hands the host two one-time actions of the same name, whatever upgrades
  come between. A step that's marked `repeatable` isn't covered by this, even if it has that name.
- A call only counts as having had a one-time action if the host was asked for it.
- An action waits until it's answered or its caller hangs up. An answer is accepted exactly when its
  action is waiting, and so only once.
- `run` is refused exactly when its call isn't in progress, or is waiting for an answer.
- A call's id is never reused. An id or a ticket from a runtime with another number names no call, and
  changes nothing.
- An upgrade keeps every call, and changes nothing about which actions it has had or is waiting on.
- A call's count of skips stops at 99 for each action. Upgrades, answers and other calls don't change it.

**Moves**
- A frame only moves from a checkpoint to the one of the same name in its script's current version.
- In a move, each variable that both versions have keeps its value, or still gets the answer that it's
  waiting for. Fallbacks only fill in the others, and give what their expressions say.
- After a move, the new version can't read a variable that has no value. A variable that it could
  never read doesn't hold a frame back.
- A frame never moves if that would break the rule under **Repeats** or **Waiting**, though those rules
  don't stop every repeat.
- Between requests, no frame is on old code that these rules would let move.
- An upgrade leaves each frame that doesn't move at its place, with its values.

**Code and reports**
- An upgrade that's refused changes nothing. After one that's accepted, the current version of each
  script that was given has just its steps.
- Old code is in memory, and in `loaded_versions`, exactly while some call has a frame in it.
- An upgrade's report and `stragglers` name exactly the calls that have frames on old code, with each
  script and version.
- Current code has no instructions for checkpoints.
- Each arithmetic operation gives the exact result, and only faults on overflow or division by zero.
- An action's name isn't forgotten while any call or code still has it.

**Previews and protection**
- A preview can't change the runtime, and it judges a call's frames by the rules under **Moves**.
- At a shared checkpoint, an action counts as missed if the call hasn't been issued it, the old version
  could issue it from there and the new one couldn't. It never counts if the call has been issued it,
  or the new version could still issue it.
- A protected upgrade goes by the same totals that `preview` would give at that moment. It goes ahead
  only if there's none for any of its actions, and then it's just a plain upgrade.
- If it's refused it changes nothing, and a `WouldMiss` is the total for a protected action.

**Removal**
- No current script ever invokes one that isn't installed.
- A removal that's refused changes nothing. After one that's accepted, no version of those scripts is
  in memory, and every other script has the current version that it had.
- A removal leaves every call as it was, along with the code that its frames are in.
- It's refused as `:not_installed` exactly when some name isn't installed. An `:invoked_by` names one
  of the scripts, and one that's staying and does invoke it.

**Panics**
- `start`, `run`, `answer` and `hang_up` only panic at the checks that their claims list, and that would
  be a bug in this package or a size beyond its limits. They check that a variable has a value when it's
  read, that an invoked script is installed and gets its number of arguments, that a table has the entry
  that's looked up, and that counts of calls, frames and actions fit.
- `run` and `answer` also need room on the stack for a fallback's expression, and to walk or compare
  sets of actions, which are at most 28 levels deep.

The claims are in callflow.stet, preview.stet, proved.stet and the engine. `stet prove` lists four
functions as assumed to return. The claims only call `Map.key_at` with an index that they've checked,
and the other three repeat calls that a preview itself makes.

## What's only tested
- **Running a script.** Tests alone show that a script compiles and runs as its steps say, that the host
  is asked for each action that isn't skipped, and that the script gets the host's answer. The same goes
  for which fault is reported, and for the rest of the `:stuck` rule. The compiler's output is also
  checked for jumps and slots that are out of range, each time that a script is installed.
- **Moves.** It's only tested that a running frame tries to move at each checkpoint that it passes, and
  that it keeps its values across a pause. So is working out what an invoked script could issue, and
  whether it could finish.
- **Upgrades.** Which ones are refused is only tested, and so are a new version's parameters and number,
  and that other scripts stay as they were.
- **Reports.** The stragglers' reasons and order are only tested, as is that each frame has one entry.
  So are `changed`, `moved_frames`, and that `loaded_versions` lists current code.
- **Previews and protection.** That a protected action is never missed is only tested. So is all that a
  preview returns, including that its totals are right, that it agrees with the upgrade, and that it
  finds the actions that only the new version has before a checkpoint. So is that a `WouldMiss` names
  the first action.
- **Removal.** It's only tested that no frame on old code goes on to invoke a removed script, and that
  a removal is accepted when nothing needs the scripts. So is the rest of which refusal is given.
- **Panics.** `new`, `upgrade`, `upgrade_protecting`, `preview`, `remove`, `stragglers` and
  `loaded_versions` aren't proved not to panic. `stet add` warns of about 200 unproved guards, nearly all
  in code that compiles and compares scripts.
- **Time and memory** are only measured.

The main test, tests/agreement.tests, runs random scripts through upgrades, previews and removals with
several calls in progress, and compares every step with a plain model. Others shuffle scripts and check
that nobody pays twice, has an order shipped unpaid or is left in silence. To check everything, run
`stet prove --thorough`, and then `stet test --thorough --scripts`.

## Scripts
| Step | What it does |
|-|-|
| `set(name, value)` | Gives a variable a value, which is a whole number of up to 18 digits. |
| `act(name, text, numbers, into:, repeatable:)` | Asks the host to do something, and pauses for its answer. |
| `invoke(script, arguments, into:)` | Runs the newest version of a script. |
| `when`, `repeat`, `repeat_while`, `leave_loop`, `finish` | Branch, loop and return. |
| `checkpoint(name, fallbacks)` | Marks a place where a frame may change versions. |

script.stet also has the calls that build expressions and conditions. Steps and expressions may nest
about 2,000 deep.

## The runtime
| Call | What it does |
|-|-|
| `Runtime.new(scripts, limits, number:)` | Installs the first scripts. |
| `start(script, arguments)` | Begins a call, and returns its id. |
| `run(call)` | Runs it until it issues an action, finishes, faults or has had its share of steps. |
| `answer(ticket, value)` | Answers an action, so that its call can run again. |
| `hang_up(call)` | Ends a call wherever it is. |
| `upgrade(scripts)` | Adds and replaces scripts, all or none, and reports who moved and who didn't. |
| `preview(scripts)` | Says what that would do and what callers would miss, and changes nothing. |
| `upgrade_protecting(scripts, actions)` | Upgrades, unless a caller could miss one of these actions. |
| `remove(scripts)` | Removes the scripts with these names, all or none. |
| `stragglers()` | Lists the frames that are on old code now, each with its call and the reason. |
| `loaded_versions()` | Lists the code that's in memory. |

`Limits` sets the frames that a call may have (1,000) and the loop turns and invocations in one `run`
(100,000). An overflow, a division by zero or too many frames is a fault, which ends that call and no
other. Calls are kept only in memory.

**Give each runtime its own number,** from 0 to 4,294,967,295, such as the time in seconds:
`Runtime.new(scripts, number: u32(Clock.now().seconds()))`. After your host restarts, a payment service
may still approve an earlier caller's `charge`. A runtime treats an id or a ticket from one with another
number as it treats those of a call that has ended. Runtimes with the same number can't be told apart,
so there that approval could ship a new caller's order. Giving no number means 0, and the time won't do
if two runtimes can start in the same second. If you store or send an id, keep both its `number` and
its `runtime`.

## Upgrades
- **Where.** A frame is at a checkpoint if that's the next thing it will reach, so put one straight
  after each long wait, or first in a `repeat` that ends with one. Such a frame moves during
  `upgrade`, even while it waits for an answer or for a script that it invoked. Any other moves
  when it reaches a shared checkpoint, or finishes on old code.
- **With what.** Variables carry over by name. If the new version may read one that this frame has
  no value for, the frame stays. A fallback can supply it from the old variables, as in
  `checkpoint("waiting", [fallback("minutes", variable("seconds").divided_by(number(60)))])`.
- **Actions.** One that's waiting keeps its ticket, and isn't issued again. An action is also
  one-time unless it's marked `repeatable`: if a call that had it as one-time reaches it again as
  one-time, it's skipped. The script gets the first answer, and the host isn't asked.
- **Refusals.** A script that could reach a one-time action twice by itself is refused as `:may_repeat`.
  The checks on a script take both sides of every `when` to be possible, and an invocation counts every
  one-time action that the invoked script has a step for. So **a step that can never run can get a script
  refused.** If `billing` finishes before its step that invokes `terms`, a script that invokes `billing`
  and then `terms` is still refused for the one-time actions in `terms`.
- **Repeats.** `repeatable` lets a script repeat an action, and doesn't let a move do so. A frame
  stays if, from the checkpoint, the new version could ask the host for an action that the call has
  been issued, answered or not, and the old version couldn't. "Could" takes both sides of every
  branch, and includes the current versions of the scripts that would be invoked. The frame is
  reported as `:would_repeat(action)`, if it has no other reason to stay, and tries again at later
  checkpoints and upgrades.
- **Waiting.** For a frame that's waiting for a script it invoked, each action that any frame above
  it could issue also counts as issued. Every step of such a frame's script counts, whether or not
  the script's start leads to it, both in the version that it's running and in the current one. An
  action counts as one-time or repeatable as it's marked there, and an invocation counts what the
  invoked script could issue from its start. So even a step that will never run may hold a frame
  back. The waiting frame moves as soon as nothing holds it, which may be in the same upgrade, if the
  frames above it move. Once they've returned, only the actions that the call really had count.
- **What can't change.** A script keeps its parameters, since old code may still invoke it. For
  other parameters, use a new name, or remove the script first.

## Previews and protected actions
A move skips whatever the new version puts before the checkpoint, and is never undone. Here a shift
lead wants to charge callers before they hold, while Ana hears the greeting and Bo is holding.

```stet
import acme/callflow { Runtime, WouldMiss }
import acme/callflow/script { Script, Step, act, checkpoint }

fn order(steps: List<Step>) -> Script { Script { name: "order", steps } }

fn main() {
  (greet, hold, charge, ship) = (act("greet"), act("hold"), act("charge"), act("ship"))
  var runtime = Runtime.new([order([greet, hold, checkpoint("held"), charge, ship])])
  (ana, bo) = (runtime.start("order"), runtime.start("order"))
  _ = runtime.run(ana)
  if runtime.run(bo) is :action(greeting) { runtime.answer(greeting.ticket) }
  _ = runtime.run(bo)

  edited = order([greet, charge, hold, checkpoint("held"), ship])
  preview = runtime.preview([edited])
  for move in preview.moves { Console.print("A move at {move.checkpoint} misses {move.missed()}") }
  for risk in preview.risks { Console.print("A later one might miss {risk.missed()}") }

  // Calls carry on after a preview, so have the upgrade itself check what matters.
  _ = runtime.upgrade_protecting([edited], ["charge"]) catch WouldMiss(refusal) {
    Console.print("Refused: {refusal}")
    renamed = order([greet, charge, hold, checkpoint("paid"), ship])
    report = runtime.upgrade_protecting([renamed], ["charge"])
    Console.print("With the checkpoint renamed, {report.stragglers.size} stay on old code")
  }
}
```
```text
A move at held misses ["charge"]
A later one might miss ["charge"]
Refused: 1 call would miss charge at once, and 1 more might
With the checkpoint renamed, 2 stay on old code
```

A preview fails with the `Refusal` that the upgrade would. Otherwise it has these fields.

| Field | What it has |
|-|-|
| `report`, `loaded_versions` | The report that the upgrade would give now, and the code that would then be in memory. |
| `moves` | Each frame that would move at once: its `call`, `script`, old `version` and `checkpoint`, the actions `missed()`, the variables whose values would be `lost` (counting one that awaits an answer), and those that fallbacks would have `filled`, with their values. |
| `risks` | Each frame that would stay on old code and might miss something later: its `call`, `script` and `version`, and every action `missed()` by a move at any shared checkpoint that it's at or has a way to, whatever might hold it back there. |
| `totals` | For each `action` in those, how many calls would miss it `at_once`, and how many others are `at_risk`. A call counts once. |

Frames that earlier upgrades left behind count too, so `preview([])` shows who is at risk now. A
call's frames are together, outermost first. Actions, variables and totals are sorted by name.

- **What's missed.** A move misses an action if the call hasn't been issued it, the new version
  couldn't issue it from the checkpoint, and either the old version could, or only the new version
  has it on a way from its start to the checkpoint. "Could" is as under **Repeats**. A way takes both
  sides of every branch and supposes that every invocation returns, and an invocation on it counts
  what the invoked script could issue from its start. Invoked scripts are taken as they'd be after
  the upgrade. Whether an action is repeatable doesn't matter.
- **Protection.** `upgrade_protecting` fails with `WouldMiss`, and changes nothing, exactly when a
  preview at that moment would have a total for one of the actions. It gives the first by name, with
  its two numbers. A `Refusal` comes first. A name that no script has is allowed, so a misspelled one
  protects nothing. If it's accepted, it's the same as `upgrade`, and no move misses those actions
  until the next upgrade. That one may move the stragglers, so protect the actions every time.

## Edits that can hurt a caller
**Keeping a checkpoint's name is your word** that, at that place, the variables mean the same and the
caller has passed the same tests. The runtime can't check that, and neither can a preview or
protection. If an edit makes it untrue, rename the checkpoint. That keeps every caller on the old
version until the next shared checkpoint.

### What a clean preview doesn't show
Previews and protection only look at which actions a move leaves within reach, so a preview with nothing
missed doesn't mean that an edit is safe. In each of these edits, the preview shows nothing missed, the
upgrade is accepted with `charge` protected, and the frame moves at the checkpoint `held`. Calling it
`held 2` in the new version spares the caller. They're waiting in `hold`, unless it says otherwise.

| Limit | The edit | If it's still `held` | If it's `held 2` |
|-|-|-|-|
| **A move skips a test that now comes before the checkpoint.** | `charge, hold, held, if paid (ship)` becomes `charge, if paid (hold, held, ship)`. The caller was declined. | Their order ships. | It doesn't. |
| **A move skips or repeats a step that sets a variable.** | `due = 50, hold, held, due = due * 100, charge due` is changed to multiply before `hold`. | They're charged 50. After the opposite edit, it's 500,000. | They're charged 5,000. |
| **A waiting frame takes one script's result for another's.** | `r = check, held, if r is 1 (ship)` becomes `r = declined, held, if r is 0 (ship)`. The caller is being charged in `check`, which then gives 0 as they're declined. | Their order ships. | It doesn't. |
| **An action doesn't count as missed, because of a branch that this caller doesn't take.** | `hold, held, charge, ship` becomes `if not vip (charge), hold, held, if vip (charge), ship`, with those charges repeatable. The caller isn't a VIP. | Their order ships unpaid. | They're charged, and then it ships. |

A branch in the old version can hide an action too, as when `if vip (charge), hold, held, ship` becomes
`charge, hold, held, ship`. There are also these limits.
- **Each frame is judged by itself.** A caller may be listed who'd get the action from another frame,
  and protecting it then refuses an upgrade that's harmless.
- **Only moves are judged.** A caller who loses an action merely because an invoked script changed
  isn't listed, and protection doesn't stop that. Say that `main` invokes `intro`, holds, and then
  invokes `pay`. If you move `charge` from `pay` to `intro`, callers who are holding are never charged.
  Give the changed scripts new names, so that it's a move of `main` that would miss the action.

### Where a repeatable action can still come again
The rules under **Repeats** and **Waiting** only decide whether one frame moves. The frames underneath
don't count, and a move is never undone. So a caller can still get an action twice in these cases, if
any version marks it as repeatable.

| It can come again if | To avoid that |
|-|-|
| You put it in a script that the caller's version of another invokes, even if you don't change that other. Every invocation enters the newest version, whether or not any frame moves or is reported. | Leave that script as it is. Put the action in a script with a new name, which only the new version invokes. |
| The old version had any way to it from the checkpoint, even a branch that this caller would never take. The frame moves. | Rename the checkpoint. |
| The frame moves before the call has had it, and a frame underneath issues it too. Say that you move `charge` from `main` into `pay`, while a caller is inside `pay`, and their `main` frame can't move. They're charged by the new `pay`, and again by the old `main`. | Rename the checkpoints in the script that gains the action. |
| A script that could never finish now can, and returns to one that issues it. | Rename the checkpoints in the script that changed. |
| A second upgrade adds it, or marks it as repeatable, after a frame has moved. Say that you move `invoke("pay")` to after a checkpoint, and only later add a repeatable `charge` to `pay`. A caller who is still inside `pay` is charged there, and again when `main` invokes it. One who paid earlier in the call is charged again too. | Make both changes in one upgrade, or rename the checkpoint in the first. |

Where a second charge would be costly, also have the host remember which calls have paid.

### Actions are known by name alone
Give different actions different names. A one-time action that's skipped yields its first answer even if
its text or numbers have changed, so a caller who paid a `charge` of 10 isn't asked for a new one of 25.
An action that no version marks as repeatable is never issued twice, but changing its name makes it
another action. If you rename `charge` to `bill`, that caller can be asked again.

### Loops on old code
If a loop on old code invokes a script whose action you make one-time, every later turn skips it and
gets the same answer. When a call is about to skip the same action for the 100th time since it last
issued any action, it ends with the fault `:stuck`, in the script that has that step. Each action is
counted by itself, in each call, and the counts carry across `:busy`, moves and upgrades.

**`:stuck` can end a loop that would have finished,** such as one of 101 turns, and neither a preview
nor protection foretells it. The caller then gets nothing that came after the loop, even an action that
you protected. A loop that does issue something at each turn, such as "please try another card", isn't
stopped, and goes on getting that first answer. To spare callers both, put the one-time action in a
script with a new name.

### Rolling back
Going back to an earlier script makes a new version, so frames that are still on the earlier one stay
old. **Rolling back a version that dropped a variable can leave callers on that version.** A frame loses
each variable that the version it moves to doesn't mention, and a preview lists those as `lost`. If the
script that you bring back needs one, those callers stay as `:no_value`, unless a fallback supplies it.

## Removing a script
Edit it out of the scripts that invoke it, and then call `runtime.remove(["promo"])`. A removed script
can't be started or invoked, and an upgrade may give its name to a new one, with any parameters, at
version 1. The scripts that it invoked stay. A name that's given twice counts once, and scripts that go
together may invoke each other.

A refusal changes nothing. It's a `RemovalRefusal`, with the first `reason` here that applies to any
of the names, and of those the `script` that sorts first.

| Reason | When |
|-|-|
| `:not_installed` | No script has the name. |
| `:invoked_by(invoker)` | The current version of a script that's staying invokes it, in any step, even one that can never run. The invoker is the first by name. |
| `:in_use` | A call has a frame in any version of it, or a frame that has a way to a step that invokes it. |

A removal never disturbs a call or waits for one, so after `:in_use`, try again once those callers have
gone on, moved or hung up. Until then the script can still be started, so **a host must stop starting a
busy script before it can be removed.** Old code whose callers are all past the invocation doesn't hold
it up.

## Time and memory
No call can run during an upgrade, a preview or a removal. These times are from one core of a shared
server, where they can vary twofold. The programs in test/ measure them, and check that large scripts
and edits of many shapes don't stall. Unless a row says otherwise, it's for a call center with 500 scripts
and 50,000 calls, which takes 43 MB.

| Work | Time |
|-|-|
| An instruction, with or without checkpoints around it | 3 ns |
| Answering an action and running to the next | 0.2 to 0.5 µs |
| An upgrade of a few scripts | 8 ms |
| A preview of the hold routine, or of all 500 scripts | 20 ms, or 0.2 s |
| A removal | 4 ms |
| Installing or replacing a script with 5,000 variables and 5,000 checkpoints | 0.4 s |
| An upgrade that concerns 100,000 actions, plain or protected | 0.2 s and 260 MB, or 1 s and 410 MB |

- **Calls.** A call takes 256 bytes, and 96 more for each waiting frame. That room is reused, and isn't
  given back. A frame with over 16 variables, or a number that doesn't fit in 32 bits, also takes a list.
- **Long calls.** Up to 1 KB holds a call's first 100 to 200 actions. After that it takes 50 to 100 bytes
  for each different action that it has had, such as 25 KB for 400.
- **Upgrades.** A new version is compared with each old one that callers are still in, so those add to the
  time. In the tests, a protected upgrade peaks at no more than three times the plain one's memory.
- **Previews.** A preview copies the code, and not the calls. Each move or risk takes about 200 bytes, and
  45 more for each variable that's `lost` or `filled`. So previewing 10,000 frames that each rename 1,000
  variables takes 950 MB, where a plain or protected upgrade takes 100. `missed()` only spells out its names
  when it's called.
