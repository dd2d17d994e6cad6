# Notes

## Rules that must always hold
1. A frame moves to a new version only at a checkpoint that both versions have, and only if every
   variable that the new version will need has a value. The values that it had go with it.
2. An upgrade never repeats or drops an action that was already issued: it's still answered exactly
   once, and a one-time action is never issued twice in a call. An action that a move skips hadn't
   been issued, so it's missed and not dropped.
3. A frame never moves to where it could ask again for an action that its old version was done with,
   if the caller has had that action or it's in any step of a script that the frame is waiting for.
   Marking an action as repeatable lets a script repeat it, and doesn't let an upgrade do so.
4. A frame that can move without breaking those rules does, at once. So callers in a hold loop get new
   music at once, unless the upgrade also adds a way back to a menu that rule 3 covers. Then they keep
   the old music, and are reported as `:would_repeat`.
5. Old code is freed exactly when nothing can return to it.
6. The report names exactly the callers who are still on old code.
7. An upgrade or a removal that's refused changes nothing.
8. Ordinary instructions pay nothing for upgrades.
9. A call never goes on skipping a one-time action for good while issuing nothing.
10. A preview changes nothing that a host could ever see, and an upgrade made straight after it does
    just what it said.
11. An upgrade is refused for an action that it protects exactly when a preview at that moment would
    have a total for it, and no other refusal applies. Protection never changes which frames an
    accepted upgrade moves, and until the next upgrade, no move misses a protected action.
12. A removal never changes a call in progress. No current script invokes one that isn't installed,
    and no frame is in a removed script, in any version, or goes on to invoke one.
13. An id or a ticket from a runtime with another number never affects a call.

## Other rules that a user would notice
- A call that has been started but not run is in its first script, like any other paused call.
- An id prints as `CallId { number: 5, runtime: 7 }`, and leaves out a runtime's number of 0.
- Names sort by their bytes, so `Z` comes before `a`.
- An action that has only been issued as repeatable is asked of the host when it's reached as
  one-time. There's no first answer to give it.
- A fallback that reads an awaited answer holds its frame back until the answer comes, even if the
  variable isn't needed or a later fallback could supply it.
- When a move drops a variable, it also drops an answer that was on its way to it. A version that
  gives a variable a fallback mentions it, and so doesn't drop it.
- In deciding what a frame's own two versions or an invoked script could ask for, the steps after
  invoking a script that can never finish don't count.
- Each action that a frame above could issue is counted by itself, and can only hold a frame back. So
  a one-time `charge` there doesn't excuse a repeatable one until it really has been issued.
- If several actions hold a frame back, the report names one that the call has had before one that
  it only could have.
- A way to a checkpoint may go round a loop, and so through that same checkpoint. A checkpoint that
  the script's start doesn't lead to has nothing on the way to it.
- A risk goes by what the call has been issued so far. So it can name an action that the frame is
  sure to issue before it gets to the checkpoint.
- A frame on old code that has a way to invoke a script holds up that script's removal, even if the
  frame would move first.
- A step of old code that invokes a removed script goes on counting what that script could issue when
  it was removed, for rule 3 and for what's missed. A new script of that name has no part in it.
