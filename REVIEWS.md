# Reviews

## 2027-01-07, at e47c9b0
I found one bug, a stall, and no wrong answer, lost call or panic.

**Tried.** I read the package and the engine, and called them from programs that aren't committed.
- README.md's three examples print what it shows.
- 600 more random trials of 400 steps agree with the model. They had three to seven scripts, renamed
  actions, protection, removals and names that come back.
- Steps, conditions, expressions and fallbacks that nest about 2,000 and 20,000 deep are installed or
  refused, with no panic. A chain of `or_else` is refused as too deep from 668 on.
- Removal is right for an empty name, one that isn't ASCII, one given twice, every script at once, and
  a name that comes back with other parameters while an old menu still has callers.
- Upgrading all 500 of the call center's scripts among 50,000 calls takes 30 to 100 ms.

### Bug: an upgrade that leads back to a large menu stalls every call, and they stay slow
**Input.** Every action here is repeatable.

| Script | Steps |
|-|-|
| `option 0` to `option 9999` | Ten actions each, all with different names. |
| `menu` | The action `choose`. Then for each option, a `when` on the answer that invokes it and finishes. |
| `play` | The action `music`, and finish with its answer. |
| `queue` | Invoke `play` for as long as it gives more than 0. Then invoke `menu`. |
| `tier 0` to `tier 3` | Invoke the next tier, or `queue` for the last. Then `checkpoint("served")`. |

Start 50,000 calls in `tier 0`, and run each to its music. Upgrade the tiers so that each invokes
`menu` after its checkpoint. Then take turns, each of which answers every call with 1 and runs it.

**The right answer.** Every tier's frame stays, by the rule under **Waiting**, and it takes well under
a second to say so. README.md gives 20 ms for an upgrade of 100,000 calls that each have a frame that
stays for the script that it's waiting for, 0.2 s for a preview that involves 100,000 actions, and 60 ns
for an answer and a run. These scripts install in 40 ms. No call can run during an upgrade, and
SPEC.md says that ordinary instructions pay nothing for the feature.

**What it did.** The right frames stay, but these are the times.

| Options | Tiers | A turn before | `preview` | `upgrade` | `stragglers` | Each turn after |
|-|-|-|-|-|-|-|
| 10,000 | 4 | 2 ms | 71 s | 69 s | 73 s | 70 s |
| 10,000 | 1 | 3 ms | 19 s | 18 s | 17 s | 17 s |
| 500 | 4 | 3 ms | 3.9 s | 3.8 s | 3.8 s | 3.7 s |
| 500 | 1 | 3 ms | 1.0 s | 0.9 s | 0.9 s | 0.9 s |

With 10,000 options, one tier and the music in `queue` itself, `upgrade_protecting` took 35 s, and each
later upgrade of an unrelated script took 17 s while those callers were holding.

A milder case may have another cause. With 50,000 callers spread over a menu of 5,000 options that each
have a checkpoint, drop a chain of 10,000 scripts of ten actions that came after it. The preview takes
2.2 s, and the upgrade 0.2 s. README.md gives 0.3 s and 0.2 s for previews of those two by themselves.

### For the owner to decide
I saw each of these. They follow the rules as written, but could hurt a caller. In the first three,
`charge` was protected and the upgrade was accepted.

1. **An order can ship unpaid, in two ways that README.md's "two limits" don't name.** Both come of
   counting each side of a branch. The caller isn't a VIP, and is at `hold`. They move, `ship` comes
   next, and the preview has no total.
   - `hold, checkpoint, charge, ship` becomes `charge unless VIP, hold, checkpoint, charge if VIP, ship`,
     with the new charges repeatable. Either version alone would have charged this caller.
   - `charge if VIP, hold, checkpoint, ship` becomes `charge, hold, checkpoint, ship`. The same edit is
     refused if the old version has no `charge` at all.
2. **An order can ship unpaid if `charge` goes from one invoked script to another**, as README.md says
   under "Only moves are judged".
3. **A repeatable `charge` is issued twice** in each of the five cases under "Where a repeatable action
   can still come again". No report or preview warns of it, though SPEC.md says that an upgrade never
   repeats an action.
4. **A declined caller can loop for good.** If old code loops on "try another card" and the `charge`
   that it invokes becomes one-time, they get the first refusal at every turn (**Old loops**).
5. **Actions are known by name alone.** A caller who paid 10 isn't asked when the new version's `charge`
   is for 25, and one who paid `charge` is asked again if it's renamed `bill`. The name outlasts a
   removal too: a caller who had `offer` from a removed `promo` never gets a new `promo`'s one-time `offer`.
6. **A busy script may never be removed**, which bears on the open question in NOTES.md. It can still
   be started while its removal is refused as `:in_use`. With callers who overlapped, all 1,000 tries
   were refused. The host has to stop starting it first.

## 2027-01-08, at dacd85f
I looked where the review above didn't, and found three more bugs, all of time or memory. I saw no
answer that breaks a rule, and no lost call or panic. The code hasn't changed since, so its stall is
still open.

**Tried.** Again from programs that aren't committed.
- 1,600 random trials of 200 steps agree with the model, at sizes that its tests don't reach: about
  20 checkpoints in a script, calls up to 75 frames deep, and up to 128 scripts. They had protection
  and removals.
- 840 mixes of steps, conditions and expressions that nest to just under, at and just over 2,000 are
  refused, or else installed, previewed, upgraded and run. The counts are the same inside a task.
- A script of 300,000 actions and as many invocations gives the right actions and numbers through
  twelve protected upgrades, with `steps_per_run` at 1. That took about 70 s in all.
- test/day.stet has the same fingerprint as before the removal ticket, at c84fc15. Over ten runs of
  each, any difference in time was lost in the noise: its answers took 5.4 to 8.7 s then, and 5.9 to
  9.4 s now.
- The demo runs. Hold routines that recurse 100 deep, and callers held after 500 questions, cost at
  most 0.6 s for a request or a turn among 50,000 calls.

### Bug: after an upgrade with many fallbacks, answering the callers who are left stalls
**Input.** `form` sets the variables `old 0` to `old 999`. It then loops on a repeatable `music` and
`checkpoint("held")` while the answer is above 0, and reads every variable after the loop. Start 50,000
calls, and run each to its music. The upgrade renames each variable to `new N`, and gives `held` the
fallback `new N` from `old N` for all but the last. Then take turns, each of which answers every call
with 1 and runs it.

**The right answer.** Every frame stays, as `:no_value("new 999")`, and a turn takes about as long as
before. At worst it's near the 0.4 s in which the upgrade judges those same frames. SPEC.md says that
ordinary instructions pay nothing, and README.md times a script with 5,000 variables.

**What it did.** The right frames stay, and the upgrade looks cheap, but every later turn is slow.

| Variables | A turn before | `upgrade` | `stragglers` | Each turn after |
|-|-|-|-|-|
| 1,000 | 7 ms | 0.4 s | 0.3 s | 36 to 47 s |
| 500 | 7 ms | 0.2 s | 0.2 s | 9 to 13 s |
| 100 | 6 ms | 43 ms | 41 ms | 0.5 s |

No fallback has to be missing. Give all 1,000, and put another action before `music`, so that the
callers are waiting on that at the upgrade. The turn in which they move then takes 14 s. No action
could repeat in either case, unlike in the stall above.

### Bug: a preview or a protected upgrade takes 10 GB, where the upgrade takes 171 MB
**Input.** `menu` takes a key, and for each option has a `when` that invokes it and finishes. Each of
`option 0` to `option 7499` has ten repeatable actions with names of their own, each followed by a
checkpoint. It ends with a `when` on the last answer that invokes `menu` again. Start 50,000 calls,
spread evenly over the options, and waiting on one of their first few actions. The edit takes that
way back out of every option, and `charge`, which no script has, is protected.

**The right answer.** All 50,000 frames move, in a second or so and a few hundred megabytes. README.md
gives 0.2 s for a preview in which every caller misses 100,000 actions, and 0.6 s for one of 100,000
scripts. It says that a preview copies the code, and tells hosts to protect actions every time. Calls
are kept only in memory, so a host that runs out of it loses them all.

**What it did.** The frames move, at these costs. The memory is the whole program's peak. At 5,000 and
7,500 options I also ran `preview` alone, and it costs about the same as the protected upgrade.

| Options | `upgrade` | `upgrade_protecting` |
|-|-|-|
| 7,500 | 0.3 s, 171 MB | 17 s, 10.3 GB |
| 5,000 | 0.2 s, 122 MB | 5.6 s, 4.2 GB |
| 2,500 | 0.1 s, 69 MB | 2.2 s, 1.1 GB |
| 500 | 13 ms, 33 MB | 0.1 s, 96 MB |

It grows with the square of the options, so I didn't try 10,000. The time may share a cause with the
milder case above.

### Bug: a long call takes 50 to 100 times the memory that README.md gives
**Input.** One script with N one-time actions of different names and a last one to wait on, with no
variables. Start 50,000 calls, and answer the N in each with 1. There's no upgrade.

**The right answer.** README.md says that a call takes 256 bytes, and lists what adds to that: waiting
frames, wide frames and skips. None applies, so a host would plan for 13 MB. Remembering the actions
has to cost something, but README.md doesn't say so, and 200 of them fit in about 1 KB a call.

**What it did.** The program's peak was 23 MB for 50 actions and 49 MB for 200. For 220 it was 630 MB,
and for 400 it was 1.2 GB, or 25 KB a call.

### For the owner to decide
I saw each of these, and they follow the rules as written. In the first three the protected upgrade
was accepted, and the preview showed a move with nothing missed, lost or filled. README.md's "two
limits" name none of the three. Either version by itself would have treated the caller properly.

1. **A declined order can ship, because a move skips a test.** `charge, hold, checkpoint, ship if paid`
   becomes `charge, if paid (hold, checkpoint, ship)`, with `charge` and `ship` protected. A caller who
   was declined and is holding lands inside the branch, and gets `ship`.
2. **A caller can be charged the wrong amount, because a move skips or repeats a `set`.** Move the
   step that turns `due` from dollars into cents from after the checkpoint to before it. A holding
   caller who owes 5,000 cents is charged 50. Move it back, and the next is charged 500,000.
3. **A waiting frame takes one script's result for another's.** `main` invokes `check` into `r`, and
   ships if that's 1. The new `main` invokes `declined` into `r`, and ships if that's 0. Both have the
   checkpoint straight after. A caller inside `check` moves, is declined, and gets `ship`.
4. **A ticket from one `Runtime` is good in another.** Each numbers its calls and actions from the
   same start. So if a host restarts, a late "approved" for an earlier caller's `charge` is accepted
   for a new caller's, and that order ships. Only a comment on `CallId` hints at this.
5. **A misspelled protection is silent**, as README.md says. With `Charge` protected in place of
   `charge`, the upgrade was accepted and an order shipped unpaid.
6. **`:stuck` can end a call that would have finished.** Old code invokes `log` in a loop of 120 turns,
   and then ships. Make the action in `log` one-time, and the call faults before `ship`, even with
   `ship` protected. The preview has no risk for it.
7. **A step that can never run can get a script refused.** `billing` finishes before it invokes `terms`,
   as in the ticket's case 3. If `terms` has a one-time action, a `main` that invokes `billing` and
   then `terms` is refused as `:may_repeat`, though it could only reach that action once.
