# callflow

A bytecode runtime for call scripts, which can be replaced while thousands of callers are paused
inside them. Each paused frame moves to the new version at a checkpoint that both share, or else
carries on in the old one. The package does no input or output: your program carries out the actions.

Add it with `stet add DIR acme/callflow`, where DIR is this folder and `acme` is any scope you like.

```stet
import acme/callflow { Runtime }
import acme/callflow/script { Script, act, checkpoint, number, repeat_while, variable }

fn hold(tune: Str) -> Script {
  Script {
    name: "hold",
    parameters: ["place"],
    steps: [
      act("greet", "Thanks for calling."),
      repeat_while(variable("place").is_above(number(0)), [
        act("music", tune, into: "place", repeatable: true),
        checkpoint("waiting"),
      ]),
    ],
  }
}

fn main() {
  var runtime = Runtime.new([hold("Pan pipes")]), place = 3
  call = runtime.start("hold", [place])
  loop {
    match runtime.run(call) {
      :action(action) => {
        Console.print(action.text())
        if action.name() == "music" { place -= 1 }

        // The shift lead changes the music while it's playing.
        if place == 2 {
          report = runtime.upgrade([hold("Jazz")])
          Console.print("{report.moved_frames} moved, {report.stragglers.size} on old code")
        }

        runtime.answer(action.ticket, place)
      }
      :busy => {}
      :finished(_) => break
      :faulted(fault, name) => {
        Log.line("{name} ran into {fault}")
        break
      }
    }
  }
}
```
```text
Thanks for calling.
Pan pipes
1 moved, 0 on old code
Jazz
Jazz
```

demo/main.stet has three callers, one of whom is left behind until a fallback lets her move. Build
it with `stet build demo/main.stet -o tmp/demo`.

## Scripts
| Step | What it does |
|-|-|
| `set(name, value)` | Gives a variable a value, which is a whole number of up to 18 digits. |
| `act(name, text, numbers, into:, repeatable:)` | Asks the host to do something, and pauses for its answer. |
| `invoke(script, arguments, into:)` | Runs the newest version of a script. |
| `when`, `repeat`, `repeat_while`, `leave_loop`, `finish` | Branch, loop and return. |
| `checkpoint(name, fallbacks)` | Marks a place where a frame may change versions. |

script.stet also has the calls that build expressions and conditions.

**Keeping a checkpoint's name is your word** that, at that place, the variables mean the same and the
caller has passed the same tests. The runtime can't check that, and neither can a preview or
protection. If an edit makes it untrue, rename the checkpoint. "What a clean preview doesn't show" has
examples.

## The runtime
| Call | What it does |
|-|-|
| `Runtime.new(scripts, limits, number:)` | Installs the first scripts. |
| `start(script, arguments)` | Begins a call, and returns its id. |
| `run(call)` | Runs it until it issues an action, finishes, faults or has had its share of steps. |
| `answer(ticket, value)` | Answers an action, so that its call can run again. |
| `hang_up(call)` | Ends a call wherever it is. |
| `upgrade(scripts)` | Adds and replaces scripts, all or none, and reports who moved and who didn't. |
| `preview(scripts)` | Says what that would do and what callers would miss, and changes nothing. |
| `upgrade_protecting(scripts, actions)` | Upgrades, unless a caller could miss one of these actions. |
| `remove(scripts)` | Removes the scripts with these names, all or none. |
| `stragglers()` | Lists the frames that are on old code now, each with its call and the reason. |
| `loaded_versions()` | Lists the code that's in memory. |

`Limits` sets the frames that a call may have (1,000) and the loop turns and invocations in one `run`
(100,000). Steps and expressions may nest about 2,000 deep. Calls are kept only in memory.

**Give each runtime its own number,** from 0 to 4,294,967,295, such as the time in seconds:
`Runtime.new(scripts, number: u32(Clock.now().seconds()))`. After your host restarts, a payment service
may still approve an earlier caller's `charge`. A runtime treats an id or a ticket from one with another
number as it treats those of a call that has ended. Runtimes with the same number can't be told apart,
so there that approval could ship a new caller's order. Giving no number means 0, and the time won't do
if two runtimes can start in the same second. If you store or send an id, keep both its `number` and
its `runtime`.

## Upgrades
- **Where.** A frame is at a checkpoint if that's the next thing it will reach, so put one straight
  after each long wait, or first in a `repeat` that ends with one. Such a frame moves during
  `upgrade`, even while it waits for an answer or for a script that it invoked. Any other moves
  when it reaches a shared checkpoint, or finishes on old code.
- **With what.** Variables carry over by name. If the new version may read one that this frame has
  no value for, the frame stays. A fallback can supply it from the old variables, as in
  `checkpoint("waiting", [fallback("minutes", variable("seconds").divided_by(number(60)))])`.
- **Actions.** One that's waiting keeps its ticket, and isn't issued again. An action is also
  one-time unless it's marked `repeatable`: if a call that had it as one-time reaches it again as
  one-time, the script gets the first answer and the host isn't asked. Actions are known by name, so
  give different actions different names. Scripts that could reach a one-time action twice by
  themselves are refused.
- **Old loops.** That check leaves out old code. If a loop on old code invokes a script whose action
  you make one-time, every later turn skips it and gets the same answer. When a call is about to skip
  the same action for the 100th time since it last issued any action, it ends with the fault `:stuck`,
  in the script that has that step. Each action is counted by itself, in each call, and the counts
  carry across `:busy`, moves and upgrades. A loop that does issue something at each turn, such as
  "please try another card", isn't stopped, and goes on getting that answer. To spare callers both,
  put the one-time action in a script with a new name.
- **Repeats.** `repeatable` lets a script repeat an action, and doesn't let a move do so. A frame
  stays if, from the checkpoint, the new version could ask the host for an action that the call has
  been issued, answered or not, and the old version couldn't. "Could" takes both sides of every
  branch, and includes the current versions of the scripts that would be invoked. The frame is
  reported as `:would_repeat(action)`, if it has no other reason to stay, and tries again at later
  checkpoints and upgrades.
- **Waiting.** For a frame that's waiting for a script it invoked, each action that any frame above
  it could issue also counts as issued. Every step of such a frame's script counts, whether or not
  the script's start leads to it, both in the version that it's running and in the current one. An
  action counts as one-time or repeatable as it's marked there, and an invocation counts what the
  invoked script could issue from its start. So even a step that will never run may hold a frame
  back. The waiting frame moves as soon as nothing holds it, which may be in the same upgrade, if the
  frames above it move. Once they've returned, only the actions that the call really had count.
- **What can't change.** A script keeps its parameters, since old code may still invoke it. For
  other parameters, use a new name, or remove the script first.

### Where a repeatable action can still come again
Those rules only decide whether one frame moves, by what its own two versions could do, what the call
has had so far and what the frames above it could issue. The frames underneath don't count, and a
move is never undone. So a caller can still get an action twice in these cases, if any version marks
it as repeatable.

| It can come again if | To avoid that |
|-|-|
| You put it in a script that the caller's version of another invokes, even if you don't change that other. Every invocation enters the newest version, whether or not any frame moves or is reported. | Leave that script as it is. Put the action in a script with a new name, which only the new version invokes. |
| The old version had any way to it from the checkpoint, even a branch that this caller would never take. The frame moves. | Rename the checkpoint. |
| The frame moves before the call has had it, and a frame underneath issues it too. Say that you move `charge` from `main` into `pay`, while a caller is inside `pay`, and their `main` frame can't move. They're charged by the new `pay`, and again by the old `main`. | Rename the checkpoints in the script that gains the action. |
| A script that could never finish now can, and returns to one that issues it. | Rename the checkpoints in the script that changed. |
| A second upgrade adds it, or marks it as repeatable, after a frame has moved. Say that you move `invoke("pay")` to after a checkpoint, and only later add a repeatable `charge` to `pay`. A caller who is still inside `pay` is charged there, and again when `main` invokes it. One who paid earlier in the call is charged again too. | Make both changes in one upgrade, or rename the checkpoint in the first. |

A rename keeps every caller on the old version until the next shared checkpoint. An action that no
version marks as repeatable is never issued twice, unless you change its name, which makes it another
action. Where a second charge would be costly, also have the host remember which calls have paid.

## Previews and protected actions
A move skips whatever the new version puts before the checkpoint, and is never undone. Here a shift
lead wants to charge callers before they hold, while Ana hears the greeting and Bo is holding.

```stet
import acme/callflow { Runtime, WouldMiss }
import acme/callflow/script { Script, Step, act, checkpoint }

fn order(steps: List<Step>) -> Script { Script { name: "order", steps } }

fn main() {
  (greet, hold, charge, ship) = (act("greet"), act("hold"), act("charge"), act("ship"))
  var runtime = Runtime.new([order([greet, hold, checkpoint("held"), charge, ship])])
  (ana, bo) = (runtime.start("order"), runtime.start("order"))
  _ = runtime.run(ana)
  if runtime.run(bo) is :action(greeting) { runtime.answer(greeting.ticket) }
  _ = runtime.run(bo)

  edited = order([greet, charge, hold, checkpoint("held"), ship])
  preview = runtime.preview([edited])
  for move in preview.moves { Console.print("A move at {move.checkpoint} misses {move.missed()}") }
  for risk in preview.risks { Console.print("A later one might miss {risk.missed()}") }

  // Calls carry on after a preview, so have the upgrade itself check what matters.
  _ = runtime.upgrade_protecting([edited], ["charge"]) catch WouldMiss(refusal) {
    Console.print("Refused: {refusal}")
    renamed = order([greet, charge, hold, checkpoint("paid"), ship])
    report = runtime.upgrade_protecting([renamed], ["charge"])
    Console.print("With the checkpoint renamed, {report.stragglers.size} stay on old code")
  }
}
```
```text
A move at held misses ["charge"]
A later one might miss ["charge"]
Refused: 1 call would miss charge at once, and 1 more might
With the checkpoint renamed, 2 stay on old code
```

A preview fails with the `Refusal` that the upgrade would. Otherwise it has these.

| Field | What it has |
|-|-|
| `report`, `loaded_versions` | The report that the upgrade would give now, and the code that would then be in memory. |
| `moves` | Each frame that would move at once: its `call`, `script`, old `version` and `checkpoint`, the actions `missed()`, the variables whose values would be `lost` (counting one that awaits an answer), and those that fallbacks would have `filled`, with their values. |
| `risks` | Each frame that would stay on old code and might miss something later: its `call`, `script` and `version`, and every action `missed()` by a move at any shared checkpoint that it's at or has a way to, whatever might hold it back there. |
| `totals` | For each `action` in those, how many calls would miss it `at_once`, and how many others are `at_risk`. A call counts once. |

Frames that earlier upgrades left behind count too, so `preview([])` shows who is at risk now. A
call's frames are together, outermost first. Actions, variables and totals are sorted by name.

- **What's missed.** A move misses an action if the call hasn't been issued it, the new version
  couldn't issue it from the checkpoint, and either the old version could, or only the new version
  has it on a way from its start to the checkpoint. "Could" is as under **Repeats**. A way takes both
  sides of every branch and supposes that every invocation returns, and an invocation on it counts
  what the invoked script could issue from its start. Invoked scripts are taken as they'd be after
  the upgrade. Whether an action is repeatable doesn't matter.
- **Protection.** `upgrade_protecting` fails with `WouldMiss`, and changes nothing, exactly when a
  preview at that moment would have a total for one of the actions. It gives the first by name, with
  its two numbers. A `Refusal` comes first. A name that no script has is allowed, so a misspelled one
  protects nothing. If it's accepted, it's the same as `upgrade`, and no move misses those actions
  until the next upgrade. That one may move the stragglers, so protect the actions every time.

### What a clean preview doesn't show
Previews and protection have limits. They only look at which actions a move leaves within reach, so a
preview with nothing missed doesn't mean that an edit is safe.

In each of these edits, the preview shows nothing missed, the upgrade is accepted with `charge`
protected, and the frame moves at the checkpoint `held`. Calling it `held 2` in the new version keeps
the frame on the old one, and spares the caller. They're waiting in `hold`, unless it says otherwise.

| Limit | The edit | If it's still `held` | If it's `held 2` |
|-|-|-|-|
| **A move skips a test that now comes before the checkpoint.** | `charge, hold, held, if paid (ship)` becomes `charge, if paid (hold, held, ship)`. The caller was declined. | Their order ships. | It doesn't. |
| **A move skips or repeats a step that sets a variable.** | `due = 50, hold, held, due = due * 100, charge due` is changed to multiply before `hold`. | They're charged 50. After the opposite edit, it's 500,000. | They're charged 5,000. |
| **A waiting frame takes one script's result for another's.** | `r = check, held, if r is 1 (ship)` becomes `r = declined, held, if r is 0 (ship)`. The caller is being charged in `check`, which then gives 0 as they're declined. | Their order ships. | It doesn't. |
| **An action doesn't count as missed, because of a branch that this caller doesn't take.** | `hold, held, charge, ship` becomes `if not vip (charge), hold, held, if vip (charge), ship`, with those charges repeatable. The caller isn't a VIP. | Their order ships unpaid. | They're charged, and then it ships. |

A branch in the old version can hide an action too, as when `if vip (charge), hold, held, ship` becomes
`charge, hold, held, ship`. There are also these limits.
- **Each frame is judged by itself.** A caller may be listed who'd get the action from another frame,
  and protecting it then refuses an upgrade that's harmless.
- **Only moves are judged.** A caller who loses an action merely because an invoked script changed
  isn't listed, and protection doesn't stop that. Say that `main` invokes `intro`, holds, and then
  invokes `pay`. If you move `charge` from `pay` to `intro`, callers who are holding are never charged.
  Give the changed scripts new names, so that it's a move of `main` that would miss the action.

## Removing a script
Edit it out of the scripts that invoke it, and then remove it. Here Ana is still on the old menu.

```stet
import acme/callflow { Runtime }
import acme/callflow/script { Script, act, invoke }

fn try_removing(edit runtime: Runtime, script: Text) {
  runtime.remove([script]) catch refusal { return Console.print("Refused: {refusal}") }
  Console.print("Removed, which leaves {runtime.loaded_versions().map(code => code.script)}")
}

fn main() {
  var runtime = Runtime.new([
    Script { name: "menu", steps: [act("greet"), invoke("promo")] },
    Script { name: "promo", steps: [act("offer")] },
  ])

  ana = runtime.start("menu")
  try_removing(edit runtime, "promo")

  _ = runtime.upgrade([Script { name: "menu", steps: [act("greet")] }])
  try_removing(edit runtime, "promo")

  // Ana's call goes on, and she's the last to get the offer.
  while runtime.run(ana) is :action(action) { runtime.answer(action.ticket) }
  try_removing(edit runtime, "promo")
}
```
```text
Refused: the script promo is invoked by menu
Refused: the script promo is still needed by a call in progress
Removed, which leaves ["menu"]
```

A removed script can't be started or invoked, and an upgrade may give its name to a new one, with
any parameters, at version 1. The scripts that it invoked stay. A name that's given twice counts
once, and scripts that go together may invoke each other.

A refusal changes nothing. It's a `RemovalRefusal`, with the first `reason` here that applies to any
of the names, and of those the `script` that sorts first.

| Reason | When |
|-|-|
| `:not_installed` | No script has the name. |
| `:invoked_by(invoker)` | The current version of a script that's staying invokes it, in any step, even one that can never run. The invoker is the first by name. |
| `:in_use` | A call has a frame in any version of it, or a frame that has a way to a step that invokes it. |

A removal never disturbs a call, so after `:in_use`, try again once those callers have gone on, moved
or hung up. Until then the script can still be started. Old code whose callers are all past the
invocation doesn't hold it up.

## Speed
Current code has no instructions for checkpoints, tests no versions and counts no frames. An upgrade
swaps instructions that do into the code that it replaces. What's left is that an invocation or an
action notes its place, and an action's name is recorded. Each pause also tests two flags and notes
the scripts that have begun to wait, and a return to one of those tests a flag.

test/day.stet is a busy call center: 500 scripts and 50,000 calls that are two to five frames deep,
with an upgrade and a listing after every 100,000 answers. Build it as you would the demo, and run it
with `50000 200`. These times are from one core of a shared server, where they can vary twofold.

| 20 million answers and 200 upgrades | In all | An answer and a run | An upgrade | A listing of 8,000 frames | Memory |
|-|-|-|-|-|-|
| Lines answered at random | 13 s | 540 ns | 8 ms | 2 ms | 43 MB |
| Lines answered in turn | 7 s | 230 ns | 8 ms | 2 ms | 42 MB |

Most of that is waiting for memory, so calls are kept small. One takes 256 bytes, and 96 more for
each waiting frame. That room is reused, and isn't given back. A frame with over 16 variables, or with
a number that doesn't fit in 32 bits, also takes a list of its own. If every frame does, the day takes
40% longer and 70 MB. A call that has skipped a one-time action keeps about 200 bytes more until it
ends, and no other call pays for counting skips.

A long call also needs room to remember its actions. The 256 bytes hold the first 20 to 50, and up to
1 KB holds the first 100 to 200. After that it takes 50 to 100 bytes for each different action that
it has had, such as 13 KB for 220 and 25 KB for 400.

test/load.stet measures the parts, with just a few scripts.

| Work | Time |
|-|-|
| An instruction, with or without checkpoints around it | 3 ns |
| Invoking a script and returning | 20 ns |
| Answering an action and running to the next, among 100,000 calls | 60 ns |
| An upgrade with 100,000 paused calls | 13 ms |
| The same, if each has a frame that stays for the script that it's waiting for | 20 ms |
| Replacing a menu of 5,000 options that each have a checkpoint | 10 ms |
| Installing or replacing a script with 5,000 variables and 5,000 checkpoints | 0.4 s |

The last grows with the script's length times the number of its variables. A new version is compared
with each old one that callers are still in, so those add to the time. An upgrade also glances at
every call and every script, and looks again at each script that invokes, however indirectly, one
whose actions have changed. With 100,000 scripts that invoke nothing, it takes about 15 ms, and 0.1 s
the first time. In a chain of 10,000 whose last gains an action, it takes about 45 ms. Looking again
takes up to three times as long while some move could repeat an action. test/stalls.stet checks, on
large scripts and programs of many shapes, that no upgrade, preview or refusal takes far longer than
installing them does.

test/previews.stet times previews among 50,000 calls. A protected upgrade works out a preview's totals
and then upgrades, unless it protects nothing.

| A preview of | Time |
|-|-|
| The call center's hold routine | 20 ms |
| All of its 500 scripts | 0.2 s |
| A menu whose 5,000 options are all renamed, with callers at each | 0.15 s |
| Dropping a chain of 10,000 scripts, so that every caller misses 100,000 actions | 0.1 s |

A preview copies the code, and not the calls. With 100,000 scripts of ten actions each, that takes
0.6 s. It also compares every old version that callers are in, whichever scripts it's given, at about
10 ms for a menu of 5,000 options, and takes about 0.2 s for each million frames that would move.
`missed()` only spells out its names when it's called, and doesn't need the runtime.

test/large_menus.stet and test/many_variables.stet try edits that concern 100,000 actions or 1,000
variables at once, in many shapes. They check that no upgrade, preview, listing or round of answers
stalls. These have 50,000 calls, and the memory is the whole program's peak.

| The edit | `upgrade` | `upgrade_protecting` | Answering and running every call afterward |
|-|-|-|-|
| 10,000 options lose their way back to the menu, and every caller moves | 0.2 s, 260 MB | 1 s, 410 MB | 4 ms |
| Four waiting scripts gain a way back to such a menu, and 200,000 frames stay | 0.1 s, 140 MB | 0.2 s, 220 MB | 60 ms |
| Fallbacks rename all but one of 1,000 variables, and every caller stays | 0.4 s, 470 MB | 0.8 s, 480 MB | 12 ms |
| They rename all 1,000, and every caller moves after their next answer | 15 ms, 470 MB | 0.1 s, 480 MB | 0.5 s |

Those tests also check that a protected upgrade peaks at no more than three times what the plain one
does. So does a preview, unless the lists that it returns are larger than that by themselves. A move
or a risk takes about 200 bytes, and 45 more for each variable that's `lost` or `filled`. So previewing
a move of 10,000 frames that each rename 1,000 variables takes 950 MB, where either upgrade takes 100.

A removal looks at every frame and every script. In test/removals.stet it takes 4 ms in the call
center, 0.1 s if all 50,000 calls are 100 frames deep, and 30 ms to remove 100,000 scripts at once.

## What's proved
These hold for any scripts, any calls and any order of requests, unless the package panics, which
the last section covers. The claims are in callflow.stet, preview.stet and proved.stet, and their
terms are in invariants.stet and the engine's files that say "None of this is built".

Several rules share these three gaps.
- **The proofs are about compiled scripts.** That a script compiles and runs as its steps say is only
  tested.
- **Invoked scripts are taken on trust.** Where a rule depends on what an invoked script could issue,
  or on whether it could finish, working that out is only tested.
- **Nothing is proved about time.** What's said under Speed is only measured, except that current
  code is proved to have no instructions for checkpoints.

**Actions**
- In one call, `run` never hands the host two one-time actions of the same name, whatever upgrades
  come between. A step that's marked `repeatable` isn't covered by this, even if it has that name.
- A call only counts as having had a one-time action if the host was asked for it. That the host is
  asked for every other action that a script reaches is only tested.
- An action waits until it's answered or its caller hangs up. An answer is accepted exactly when its
  action is waiting, and so only once. That the script gets the host's answer, then or when a one-time
  action is skipped, is only tested.
- `run` is refused exactly when its call isn't in progress, or is waiting for an answer. A call's id
  is never reused.
- An id or a ticket from a runtime with another number names no call. `run`, `answer` and `hang_up`
  treat it as an ended call's, and change nothing.
- An upgrade keeps every call, and changes nothing about which actions it has had or is waiting on.
- A call's count of skips stops at 99 for each action, and upgrades, answers and other calls don't
  change it. The rest of the `:stuck` rule under **Old loops** is only tested.

**Moves**

These are proved of each move. What else `run` and `answer` do to a frame, before and after it moves,
is only tested.
- A frame only moves from a checkpoint to the one of the same name in its script's current version.
- Each variable that both versions have keeps its value, or still gets the answer that it's waiting
  for. Fallbacks only fill in the others, and give what their expressions say.
- After a move, the new version can't read a variable that has no value. A variable that it could
  never read doesn't hold a frame back.
- A frame never moves if that would break the rule under **Repeats** or **Waiting**. Those rules
  don't stop every repeat: see "Where a repeatable action can still come again".
- Between requests, no frame is on old code that these rules would let move. That a running frame
  stops to try at each checkpoint that it passes is only tested.
- An upgrade leaves each frame that doesn't move at its place, with its values.

**Code and reports**
- An upgrade that's refused changes nothing. Which upgrades are refused is only tested.
- After one that's accepted, each script that was given is the current version. That's proved of its
  steps. Its parameters, its version number and that other scripts stay as they were are only tested.
- Old code is in memory, and in `loaded_versions`, exactly while some call has a frame in it. That
  current code is listed too is only tested.
- An upgrade's report and `stragglers` name exactly the calls that have frames on old code, with each
  script and version. The reasons, the order, one entry for each frame, `changed` and `moved_frames`
  are only tested.

**Previews and protection**

That a protected action is never missed is tested, and not proved. So is everything that a preview
returns, including that it agrees with the upgrade. These parts are proved.
- A preview can't change the runtime.
- When a preview judges a call's frames, it does so by the rules under **Moves**.
- At a shared checkpoint, an action counts as missed if the call hasn't been issued it, the old version
  could issue it from there and the new one couldn't. It never counts if the call has been issued it,
  or the new version could still issue it. Finding the actions that only the new version has before
  the checkpoint is only tested.
- A protected upgrade works out totals for that moment, with the code that a preview uses. It goes ahead
  only if there's none for any of its actions, and then it's just a plain upgrade. That a preview would
  give the same totals is only tested.
- If it's refused it changes nothing, and a `WouldMiss` is its total for a protected action. That it's
  the first by name is only tested.

**Removal**
- No current script ever invokes one that isn't installed. That no frame on old code goes on to invoke
  a removed script is only tested.
- A removal that's refused changes nothing. After one that's accepted, no version of those scripts is
  in memory, and every other script has the current version that it had.
- A removal leaves every call as it was, along with the code that its frames are in.
- It's refused as `:not_installed` exactly when some name isn't installed. An `:invoked_by` names one
  of the scripts, and one that's staying and does invoke it. Which reason and names are given
  otherwise is only tested, and so is that a removal is accepted when nothing needs the scripts.

**Values**
- Each arithmetic operation gives the exact result, and only faults on overflow or division by zero.
- An action's name isn't forgotten while any call or code still has it.

`stet prove` lists `Map.key_at` as assumed to return. The claims only call it with an index that
they've checked.

## What's only tested
Besides what's named above, there's what the interpreter computes: which instruction comes next,
which fault is reported, and that a frame's values are the same after a pause. Of that, only packing
them into less room is proved.

Besides examples, tests/agreement.tests runs random scripts, and some of the call center's, through
upgrades with several calls in progress. After every step it compares the events, the stragglers and
the code in memory with a plain model's, and tests/expressions.tests does so for arithmetic near its
limits. It also previews each upgrade first, compares the preview with the upgrade and with the
model, and checks every move that follows a protected one. Some trials remove scripts and bring their
names back, and compare each refusal. tests/shipping_paid.tests shuffles a script's
steps with `charge` protected, and checks that no order ships unpaid.
tests/paying_once.tests shuffles scripts' charges while callers are paying or about to, and checks
that nobody is asked for one that they've paid. tests/old_loops.tests makes the actions in random
loops one-time, and checks that nobody is left in silence. engine/library.tests upgrades random
programs many times, and compares the refusals, and what each script could issue, with starting
over. tests/restarts.tests sends one runtime all of another's ids and tickets, and
tests/kept_names.tests has the edits under "What a clean preview doesn't show".
test/transcripts.stet and test/day.stet check fingerprints of ids, reasons and their order.

## What's checked at run time
A script's overflow, division by zero, depth and skips are checked as it runs, and only end that call.
Any other check panics. That would be a bug in this package, or a size beyond its limits.

- The compiler's output is checked as each script is installed, for jumps and slots that are out of
  range. From there, the interpreter's indexes are proved.
- `start`, `run`, `answer` and `hang_up` are proved to panic only at the checks that their claims
  list. Those are that a variable has a value when it's read, that an invoked script is installed
  and gets its number of arguments, that the tables of scripts and actions have the entry that's
  looked up, that counts of calls, frames and actions fit, and that the stack has room for a
  fallback's expression, or for the 28 levels of a set of actions.
- `new`, `upgrade`, `upgrade_protecting`, `preview`, `remove`, `stragglers` and `loaded_versions` aren't
  proved not to panic. `stet add` warns of about 200 unproved guards, nearly all in code that compiles
  and compares scripts.

`stet add` can take a minute, since it proves the claims that the interpreter's indexes rest on.
