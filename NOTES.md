# Notes

## Open questions
None.

## Rules that must always hold
1. No plan ever changes the programs and settings that any model ships with.
2. A choice moves up into a profile, by an extract or a lift, only when more than half of its children share it.
3. No profile inherits from itself.
4. No profile or model keeps an override that changes nothing.
5. The number of entries that approvers are told was saved is the number that really went away.
6. Only engineers and admins change the catalog, and a change is saved whole or not at all.
7. Once a token has been replaced, nothing more is saved for a request that used it, even one that had already begun. That request gets 401.
8. A lift never adds to the total of entries, and the same lift again changes nothing.
9. A suggestion that's sent to the unchanged catalog, with a free name if it needs one, is accepted and saves exactly what it said.
10. A request with a query parameter that its route doesn't take changes nothing.
11. Nothing but the current ADMIN_TOKEN signs in as account 1.
12. Each new report identifies the account that sent it, and its time isn't before the last report's.

## Other rules
- There's one catalog, which every account can read.
- A token that an earlier build handed out for account 1 gets 401.
- A stranger gets 401, and too low a role 403, whatever is in the query. Of several unknown parameters, the 400 names the first.
- Profiles and models share one set of names, in which case matters. A name has 1 to 100 characters, with no slash, backslash, control character, line or paragraph separator, or mark of text direction. It isn't `.` or `..`. A new name also can't be U+FFFD alone, or have `.` or `..` as a part that semicolons set off, as in `v1;.`, since no path could reach it. Nothing can be renamed.
- A page of accounts has up to 500, as one of profiles or models does.
- Two accounts may share a name. A report that an earlier build wrote has only that name, and no `made_by_id`, even if that build was still serving beside this one.
- An engineer's reorganization applies at once. Approvers read previews, suggestions and the history, and don't have to agree.
- Only a profile can be a parent. Models and profiles can be picked for a new one. Picking nothing gets 400, and so does picking a name twice, even once in each list. Picking something together with a profile above it gets 409, with `nested_pick` and the lower one's name.
- A picked profile counts as one child, by its final choices. It keeps those, and its own children, and so does a profile that's moved.
- A new parent goes under the lowest profile that's above all that's picked, or at the top. It inherits that profile's choices, whether or not they have a majority.
- A dissolve with `into` hands the direct children to that profile, which stays as it was. Each child keeps its final choices and its own children. The quotas only judge the final result.
- Dissolving a profile into itself, or into one below it, gets 409, with `would_loop` and the name of the profile to be dissolved, even if it has no children. To keep the lower of two profiles, move it out first.
- An `into` that's no profile gets 404, even if it's text that couldn't be a name, but a NUL in it gets 400. If `profile` is no profile either, the 404 names `profile`.
- A lift works on a profile and every profile below it, each after those below it. One with two or more direct children takes each choice that more than half of them end up with, and otherwise ends up as it did. The quotas only judge the final result.
- Lacking an item is a choice too. If more than half of its children lack a program, a new parent or a lifted profile leaves it out.
- Suggestions weigh a lift of each profile, and an extract of each group, which is all the children of one parent (or the top) that have the same override, if there are two or more. Each plan is weighed alone, so carrying out one may change what the others would save.
- Only plans that save an entry, and that no quota would refuse, are suggested. The largest saving comes first. In a tie, lifts come first, by name, and then extracts, by the sorted list of all of their members' names. Names sort by their bytes.
- Versions and values are compared as exact text, so `1.0` isn't `1.00`, and an empty value isn't a missing one.
- A reorganization may add entries, as when those picked had different parents. It's still carried out, and `entries_saved` is then negative.
- A profile that's left with no children or no entries stays until it's dissolved.
- An override that's sent but would change nothing is dropped, and isn't refused. A model can't pin a value either: once a profile is edited to agree with its override, that's dropped, and the model follows the profile's next edit. So if a profile goes from 1 to 2 and back, a model that had its own 2 ends up with 1.
- A preview reserves nothing, so the counts may differ if the catalog changes before the plan is sent.
- Each copy of the server works on one preview at a time. One that isn't finished within 30 s of being sent gets 504. The same goes for suggestions, which take turns among themselves.
- A very large change may hold up other callers. If 14 more changes queue behind it, they have all the database connections, and reads wait too.
- The history has only reorganizations, and not edits. Its reports are never changed or deleted. An extract's has just the lists that were sent, and a dissolve's has `into` only if that was sent.
- If the database's clock is set back, new reports repeat the last one's `made_at` until it catches up. An earlier build's report has the time when its request began.
- The catalog holds up to 2,000 profiles and models, and 300,000 entries. One of them, together with the profiles above it, holds up to 5,000 entries. A change that would go past any of those gets 409.
- If a profile or a model is already over 5,000, as earlier builds let a move leave it, then a change to it, or a `PATCH`, move, dissolve, lift or pick of a profile above it, gets 409 unless that brings it back within the limit. So does a dissolve into it.
- A program's or a setting's name has 1 to 200 bytes, a version or a value up to 500, and a request up to 4 MiB.
