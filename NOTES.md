# Notes

## Open questions
None.

## Rules that must always hold
1. No plan ever changes the programs and settings that any model ships with.
2. A choice moves up into a profile, by an extract or a lift, only when more than half of its children share it.
3. No profile inherits from itself.
4. No profile or model keeps an override that changes nothing.
5. The number of entries that approvers are told was saved is the number that really went away.
6. Only engineers and admins change the catalog, and a change is saved whole or not at all.
7. Once a token has been replaced, nothing more is saved for a request that used it, even one that had already begun. That request gets 401.
8. A lift never adds to the total of entries, and the same lift again changes nothing.
9. A suggestion that's sent to the unchanged catalog, with a free name if it needs one, is accepted and saves exactly what it said.
10. A request with a query parameter that its route doesn't take changes nothing.
11. Nothing but the current ADMIN_TOKEN signs in as account 1, not even a token that an earlier build handed out.
12. Each new report identifies the account that sent it, and its time isn't before the last report's.

## Other rules

### Accounts and requests
- There's one catalog, which every account can read.
- A stranger gets 401, and too low a role 403, whatever is in the query. Of several unknown parameters, the 400 names the first.
- A page has up to 500 accounts, profiles or models, or 100 reports. A larger `limit` gets 400. A list whose `parent` isn't in the catalog is empty.
- A program's or a setting's name has 1 to 200 bytes, a version or a value up to 500, and a request up to 4 MiB.

### Names and choices
- Profiles and models share one set of names, in which case matters. A name has 1 to 100 characters, with no slash, backslash, control character, line or paragraph separator, or mark of text direction. It isn't `.` or `..`. A new name also can't be U+FFFD alone, or have `.` or `..` as a part that semicolons set off, as in `v1;.`, since no path could reach it. Nothing can be renamed.
- Versions and values are compared as exact text, so `1.0` isn't `1.00`, and an empty value isn't a missing one.
- Lacking an item is a choice too. If more than half of its children lack a program, a new parent or a lifted profile leaves it out.
- An override that's sent but would change nothing is dropped, and isn't refused. A model can't pin a value either: once a profile is edited to agree with its override, that's dropped, and the model follows the profile's next edit. So if a profile goes from 1 to 2 and back, a model that had its own 2 ends up with 1.

### Plans
- An engineer's plan applies at once, and no approver has to agree. It's carried out even if it adds entries, and `entries_saved` is then negative.
- A preview reserves nothing, so the counts may differ if the catalog changes before the plan is sent.
- Only a profile can be a parent. One that's left with no children or no entries stays until it's dissolved.
- Picking nothing gets 400, and so does picking a name twice, even once in each list. After that, an extract is refused first for an unknown pick (404), then for a pick below another (409, with `nested_pick` and the lower one's name), and then for a name that's taken (409).
- A picked profile counts as one child, by its final choices. Where the picks have no majority, their new parent inherits its choice.
- Dissolving a profile into itself, or into one below it, gets 409, with `would_loop` and the name of the profile to be dissolved, even if it has no children. To keep the lower of two profiles, move it out first.
- An `into` that's no profile gets 404, even if it's text that couldn't be a name, but a NUL in it gets 400. If `profile` is no profile either, the 404 names `profile`.
- Among suggestions that save the same, lifts come first, by name, and then extracts, by the sorted list of all of their members' names. Names sort by their bytes.

### The history
- The history has only reorganizations, and not edits. Its reports are never changed or deleted. An extract's has just the lists that were sent, and a dissolve's has `into` only if that was sent.
- Two accounts may share a name, so only `made_by_id` tells senders apart.
- If the database's clock is set back, new reports repeat the last one's `made_at` until it catches up.

### Waiting
- Each copy of the server works on one preview at a time. One that isn't finished within 30 s of being sent gets 504. The same goes for suggestions, which take turns among themselves.
- A very large change may hold up other callers. If 14 more changes queue behind it, they have all the database connections, and reads wait too.

### What earlier builds wrote
- An earlier build's report has no `made_by_id`, and its `made_at` is when its request began, even if that build was still serving beside this one.
- If a profile or a model is already over its quota of 5,000 entries, as earlier builds let a move leave it, then a change to it, or a `PATCH`, move, dissolve, lift or pick of a profile above it, gets 409 unless that brings it back within the limit. So does a dissolve into it.
