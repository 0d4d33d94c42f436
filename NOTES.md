# Notes

## Open questions
- **What does a move push downward?** Here a moved profile keeps its children and everything that it ends up with. What it used to inherit is pushed down into it, as overrides. The other reading is that its own entries go to its children, which would add more repetition.
- **Do approvers have to agree before a change is made?** SPEC.md only says that they're told what was saved. So an engineer's reorganization applies at once, and approvers read previews and the history.
- **Should a model be able to pin a value?** No override may be kept if it changes nothing. So once a profile is edited to agree with a model's override, that override is dropped, and the model follows the profile's next edit.

## Rules that must always hold
1. Reorganizing profiles never changes the programs and settings that any model ships with.
2. A choice moves into a new parent only when more than half of its children share it.
3. No profile inherits from itself.
4. No profile or model keeps an override that changes nothing.
5. The number of entries that approvers are told was saved is the number that really went away.
6. Only engineers and admins change the catalog, and a change is saved whole or not at all.
