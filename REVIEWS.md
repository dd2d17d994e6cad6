# Reviews

## 2027-01-07, at e47c9b0
I found one bug, a stall, and no wrong answer, lost call or panic.

**Tried.** I read the package and the engine, and called them from programs that aren't committed.
- README.md's three examples print what it shows.
- 600 more random trials of 400 steps agree with the model. They had three to seven scripts, renamed
  actions, protection, removals and names that come back.
- Steps, conditions, expressions and fallbacks that nest about 2,000 and 20,000 deep are installed or
  refused, with no panic. A chain of `or_else` is refused as too deep from 668 on.
- Removal is right for an empty name, one that isn't ASCII, one given twice, every script at once, and
  a name that comes back with other parameters while an old menu still has callers.
- Upgrading all 500 of the call center's scripts among 50,000 calls takes 30 to 100 ms.

### Bug: an upgrade that leads back to a large menu stalls every call, and they stay slow
**Input.** Every action here is repeatable.

| Script | Steps |
|-|-|
| `option 0` to `option 9999` | Ten actions each, all with different names. |
| `menu` | The action `choose`. Then for each option, a `when` on the answer that invokes it and finishes. |
| `play` | The action `music`, and finish with its answer. |
| `queue` | Invoke `play` for as long as it gives more than 0. Then invoke `menu`. |
| `tier 0` to `tier 3` | Invoke the next tier, or `queue` for the last. Then `checkpoint("served")`. |

Start 50,000 calls in `tier 0`, and run each to its music. Upgrade the tiers so that each invokes
`menu` after its checkpoint. Then take turns, each of which answers every call with 1 and runs it.

**The right answer.** Every tier's frame stays, by the rule under **Waiting**, and it takes well under
a second to say so. README.md gives 20 ms for an upgrade of 100,000 calls that each have a frame that
stays for the script that it's waiting for, 0.2 s for a preview that involves 100,000 actions, and 60 ns
for an answer and a run. These scripts install in 40 ms. No call can run during an upgrade, and
SPEC.md says that ordinary instructions pay nothing for the feature.

**What it did.** The right frames stay, but these are the times.

| Options | Tiers | A turn before | `preview` | `upgrade` | `stragglers` | Each turn after |
|-|-|-|-|-|-|-|
| 10,000 | 4 | 2 ms | 71 s | 69 s | 73 s | 70 s |
| 10,000 | 1 | 3 ms | 19 s | 18 s | 17 s | 17 s |
| 500 | 4 | 3 ms | 3.9 s | 3.8 s | 3.8 s | 3.7 s |
| 500 | 1 | 3 ms | 1.0 s | 0.9 s | 0.9 s | 0.9 s |

With 10,000 options, one tier and the music in `queue` itself, `upgrade_protecting` took 35 s, and each
later upgrade of an unrelated script took 17 s while those callers were holding.

A milder case may have another cause. With 50,000 callers spread over a menu of 5,000 options that each
have a checkpoint, drop a chain of 10,000 scripts of ten actions that came after it. The preview takes
2.2 s, and the upgrade 0.2 s. README.md gives 0.3 s and 0.2 s for previews of those two by themselves.

### For the owner to decide
I saw each of these. They follow the rules as written, but could hurt a caller. In the first three,
`charge` was protected and the upgrade was accepted.

1. **An order can ship unpaid, in two ways that README.md's "two limits" don't name.** Both come of
   counting each side of a branch. The caller isn't a VIP, and is at `hold`. They move, `ship` comes
   next, and the preview has no total.
   - `hold, checkpoint, charge, ship` becomes `charge unless VIP, hold, checkpoint, charge if VIP, ship`,
     with the new charges repeatable. Either version alone would have charged this caller.
   - `charge if VIP, hold, checkpoint, ship` becomes `charge, hold, checkpoint, ship`. The same edit is
     refused if the old version has no `charge` at all.
2. **An order can ship unpaid if `charge` goes from one invoked script to another**, as README.md says
   under "Only moves are judged".
3. **A repeatable `charge` is issued twice** in each of the five cases under "Where a repeatable action
   can still come again". No report or preview warns of it, though SPEC.md says that an upgrade never
   repeats an action.
4. **A declined caller can loop for good.** If old code loops on "try another card" and the `charge`
   that it invokes becomes one-time, they get the first refusal at every turn (**Old loops**).
5. **Actions are known by name alone.** A caller who paid 10 isn't asked when the new version's `charge`
   is for 25, and one who paid `charge` is asked again if it's renamed `bill`. The name outlasts a
   removal too: a caller who had `offer` from a removed `promo` never gets a new `promo`'s one-time `offer`.
6. **A busy script may never be removed**, which bears on the open question in NOTES.md. It can still
   be started while its removal is refused as `:in_use`. With callers who overlapped, all 1,000 tries
   were refused. The host has to stop starting it first.
