# Notes

## Open questions about the spec
- **Which actions count as "the same"?** Hold music has to repeat, and a charge mustn't. Here an
  action is known by its name, and is one-time unless its script marks it as repeatable. The mark
  waives the protection: a new version may play a repeatable action again that the caller has heard,
  and the same goes for an action that only one of the two versions marks.
- **What of an action that a new version moves to before the checkpoint?** A frame that moves there
  skips it. It hadn't been issued, so it isn't counted as dropped. To keep callers on the old
  version instead, rename the checkpoint.
- **Does old code call old code?** No. Every invocation enters the newest version, since otherwise
  old code would have to be kept while nothing can return to it.
- **What can a variable hold?** Whole numbers of up to 18 digits. Words, such as a greeting, are
  part of an action.

## Rules that must always hold
1. A caller moves to a new version only at a checkpoint that both versions have.
2. A caller moves only if every variable that the new version will need has a value, and the values
   that they had go with them. A caller who can move does.
3. An upgrade never repeats or drops an action that was already issued: it's still answered exactly
   once, and a one-time action is never issued twice in a call.
4. Old code is freed exactly when nothing can return to it.
5. The report names exactly the callers who are still on old code.
6. An upgrade that's refused changes nothing.
7. Ordinary instructions pay nothing for upgrades.

## Other rules that a user would notice
- A fallback that reads an awaited answer holds its frame back until the answer comes, even if the
  variable isn't needed or a later fallback could supply it.
- A variable that a version doesn't mention is dropped when a frame moves there, along with an
  answer that was on its way to it. Giving it a fallback counts as a mention.
- A one-time action that's skipped yields its first answer, even if its text or numbers have changed.
- A call that has been started but not run is in its first script, like any other paused call.
- Going back to an earlier script makes a new version. Frames on the earlier one are still old.
- The checks on a script take both sides of every `when` to be possible.
- A fault ends its call, and no other.
