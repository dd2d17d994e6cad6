# Notes

## Open questions about the spec
- **Which actions count as "the same"?** Hold music has to repeat, and a charge mustn't. Here an
  action is known by its name, and is one-time unless its script marks it as repeatable. The mark
  waives the protection: a new version may play a repeatable action again that the caller has heard.
- **What of an action that a new version moves to before the checkpoint?** A frame that moves there
  skips it. It hadn't been issued, so it isn't counted as dropped. To keep callers on the old
  version instead, rename the checkpoint.
- **Does old code call old code?** No. Every invocation enters the newest version, since otherwise
  old code would have to be kept while nothing can return to it.
- **What can a variable hold?** Whole numbers of up to 18 digits. Words, such as a greeting, are
  part of an action.

## Rules that must always hold
1. A caller moves to a new version only at a checkpoint that both versions have.
2. A caller moves only if every variable that the new version will need has a value, and the values
   that they had go with them. A caller who can move does.
3. An upgrade never repeats or drops an action that was already issued: it's still answered exactly
   once, and a one-time action is never issued twice in a call.
4. Old code is freed exactly when nothing can return to it.
5. The report names exactly the callers who are still on old code.
6. An upgrade that's refused changes nothing.
7. Ordinary instructions pay nothing for upgrades.
