# Notes

## Open questions
- **What does a move push downward?** Here a moved profile keeps its children and everything that it ends up with. What it used to inherit is pushed down into it, as overrides. The other reading is that its own entries go to its children, which would add more repetition.
- **Do approvers have to agree before a change is made?** SPEC.md only says that they're told what was saved. So an engineer's reorganization applies at once, and approvers read previews and the history.
- **Should a model be able to pin a value?** No override may be kept if it changes nothing. So once a profile is edited to agree with a model's override, that override is dropped, and the model follows the profile's next edit. Undoing a mistaken edit therefore doesn't restore what shipped: if a profile goes from 1 to 2 and back, a model that had its own 2 ends up with 1, and edits have no history.
- **Should accounts be listed, and have names of their own?** SPEC.md doesn't mention them. Today two may share a name, which is all that a report says of who sent it. Taking access away needs the account's id, which is only shown when it's added.
- **May a very large change hold up other callers?** Near the quotas, one computes for up to 10 s, and /healthz answers 503 meanwhile. If 14 more changes queue behind it, they have all the database connections, and reads wait too. Lower quotas would shorten that, and refusing changes once a few are queued would keep reads going.

## Rules that must always hold
1. Reorganizing profiles never changes the programs and settings that any model ships with.
2. A choice moves into a new parent only when more than half of its children share it.
3. No profile inherits from itself.
4. No profile or model keeps an override that changes nothing.
5. The number of entries that approvers are told was saved is the number that really went away.
6. Only engineers and admins change the catalog, and a change is saved whole or not at all.
7. Once a token has been replaced, nothing more is saved for a request that used it, even one that had already begun. That request gets 401.

## Other rules
- There's one catalog, which every account can read.
- ADMIN_TOKEN signs in as account 1, and only ends when that setting is changed. A token that's handed out for account 1 works beside it, and outlasts such a change.
- Profiles and models share one set of names, in which case matters. A name has 1 to 100 characters, with no slash, backslash, control character, line or paragraph separator, or mark of text direction. It isn't `.` or `..`. A new name also can't be U+FFFD alone, or have `.` or `..` as a part that semicolons set off, as in `v1;.`, since no path could reach it. Nothing can be renamed.
- Only a profile can be a parent, and only models can be picked for a new one. At least one has to be picked, and picking one twice is refused.
- A new parent goes under the lowest profile that all of the picked models inherit from, or at the top. It inherits that profile's choices, whether or not they have a majority.
- Lacking an item is a choice too. If more than half of the picked models lack an inherited program, the new parent leaves it out.
- Versions and values are compared as exact text, so `1.0` isn't `1.00`, and an empty value isn't a missing one.
- A reorganization may add entries, as when the picked models had different parents. It's still carried out, and `entries_saved` is then negative.
- A profile that's left with no children or no entries stays until it's dissolved.
- An override that's sent but would change nothing is dropped, and isn't refused.
- A preview reserves nothing, so the counts may differ if the catalog changes before the plan is sent.
- Each copy of the server works on one preview at a time. One that isn't finished within 30 s of being sent gets 504.
- The history has only reorganizations, and not edits. Its reports are never changed or deleted.
- The catalog holds up to 2,000 profiles and models, and 300,000 entries. One of them, together with the profiles above it, holds up to 5,000 entries. A change that would go past any of those gets 409.
- If a profile or a model is already over 5,000, as earlier builds let a move leave it, then a change to it, or a `PATCH`, move or dissolve of a profile above it, gets 409 unless that brings it back within the limit.
- A program's or a setting's name has 1 to 200 bytes, a version or a value up to 500, and a request up to 4 MiB.
