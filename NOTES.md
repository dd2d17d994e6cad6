# Notes

## Open questions about the spec
- **Is a slightly larger busy day acceptable?** It was to be no larger. But ids already used all of their
  64 bits, so the runtime's number makes each id and ticket 8 bytes longer, and anything shorter would
  let two runtimes' ids clash, against rule 18. Calls are the same size. The host's list of 50,000
  tickets and the listings take the day from about 40 MB to 42 or 43.
- **Should a preview spell out `lost` and `filled` only when asked, as it does `missed()`?** A preview
  should peak at no more than three times what the plain upgrade does. Its lists of moves and risks can
  pass that by themselves, as when thousands of frames each rename 1,000 variables. Making those fields
  into methods would break hosts that read them, so they stay. A protected upgrade doesn't build them.

## Rules that must always hold
1. A caller moves to a new version only at a checkpoint that both versions have.
2. A caller moves only if every variable that the new version will need has a value, and the values
   that they had go with them. A caller who can move without breaking rule 4 or 5 does, at once.
3. An upgrade never repeats or drops an action that was already issued: it's still answered exactly
   once, and a one-time action is never issued twice in a call.
4. Moving a frame never opens a way back to asking for an action that the caller has had, and that
   their old version was done with. Marking an action as repeatable lets a script repeat it, and
   doesn't let an upgrade do so.
5. A frame never moves to where it could ask again for an action in any step of a script that it's
   waiting for, if its old version was done with that action.
6. Callers in a hold loop get new music at once, but rules 4 and 5 outrank this. If the upgrade also
   adds a way back to a menu that a caller has heard, or to one in a script that the loop is waiting
   for, they keep the old music, and are reported as `:would_repeat`.
7. Old code is freed exactly when nothing can return to it.
8. The report names exactly the callers who are still on old code.
9. An upgrade that's refused changes nothing.
10. Ordinary instructions pay nothing for upgrades.
11. A call never goes on skipping a one-time action for good while issuing nothing.
12. A preview changes nothing that a host could ever see, and an upgrade made straight after it does
    just what it said.
13. Until the next upgrade, no move, at once or later, misses an action that an accepted upgrade
    protected.
14. An upgrade is refused for an action that it protects exactly when a preview at that moment would
    have a total for it, and no other refusal applies. Protection never changes which frames an
    accepted upgrade moves.
15. A removal that's refused changes nothing.
16. No current script ever invokes one that isn't installed.
17. A removal never changes a call in progress. No frame is in a removed script, in any version, or
    goes on to invoke one.
18. An id or a ticket from a runtime with another number never affects a call.

## Other rules that a user would notice
- Keeping a checkpoint's name is the author's word that, at that place, the variables mean the same
  and the caller has passed the same tests. Moves, previews and refusals don't check it.
- A removal that a call still needs is refused as `:in_use`, and doesn't wait for that call.
- A frame that moves skips an action that the new version puts before the checkpoint. It hadn't been
  issued, so it isn't counted as dropped, but a preview lists it as missed. To keep callers on the
  old version, rename the checkpoint.
- A way to a checkpoint may go round a loop, and so through that same checkpoint. A checkpoint that
  the script's start doesn't lead to has nothing on the way to it.
- A risk goes by what the call has been issued so far. So it can name an action that the frame is
  sure to issue before it gets to the checkpoint.
- If several protected actions would be missed, the refusal names the one that sorts first, whatever
  order they were given in. Names sort by their bytes, so `Z` comes before `a`.
- In deciding what a frame's own two versions or an invoked script could ask for, the steps after
  invoking a script that can never finish don't count.
- Each action that a frame above could issue is counted by itself, and can only hold a frame back. So
  a one-time `charge` there doesn't excuse a repeatable one until it really has been issued.
- If several actions hold a frame back, the report names one that the call has had before one that
  it only could have.
- An action that has only been issued as repeatable is asked of the host when it's reached as
  one-time. There's no first answer to give it.
- A fallback that reads an awaited answer holds its frame back until the answer comes, even if the
  variable isn't needed or a later fallback could supply it.
- A variable that a version doesn't mention is dropped when a frame moves there, along with an
  answer that was on its way to it. Giving it a fallback counts as a mention.
- A one-time action that's skipped yields its first answer, even if its text or numbers have changed.
- A call that has been started but not run is in its first script, like any other paused call.
- Going back to an earlier script makes a new version. Frames on the earlier one are still old.
- The checks on a script take both sides of every `when` to be possible.
- An id prints as `CallId { number: 5, runtime: 7 }`, and leaves out a runtime's number of 0.
- A fault ends its call, and no other.
- A removal is only refused as `:in_use` if the ticket's two refusals don't apply. A frame on old code
  that has no way left to an invocation doesn't hold it up. One that has a way does, even if it would
  move first.
- A step of old code that invokes a removed script goes on counting what that script could issue when
  it was removed, for rule 5 and for what's missed. A new script of that name has no part in it.
