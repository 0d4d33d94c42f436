# Reviews

## 2027-01-08, of d409f42

**No bug found.** All of this was tried on the built server, with Postgres.

- **Rules.** 4,800 random adds, edits and plans, with `into` among them, agreed with a model written for this review: overrides, final choices, previews, reports, refusals' statuses and suggestions.
- **Input.** About 50 odd names in paths, filters, page cursors and plans, malformed and repeated JSON fields, odd values of `into`, and the edges of the limits on names, values, 2,000 profiles and models, and 5,000 inherited entries.
- **Callers.** Strangers, each role, repeated keys, and two admins replacing each other's tokens. Twelve callers reorganized through two copies of the server, one of which was killed every 3 s. Each of the 5,390 accepted plans had exactly one report, the counts followed on from each other, and no read showed a model shipping anything else.
- **Size.** Nearly full catalogs with the longest names and values, a chain of 1,998 profiles, 78 MB of suggestions, and previews whose callers hung up. The slowest change by itself took 14 s. With the longest names for the models too, the server peaked at about 1.5 GB.
- **The database,** by hand. It refused a loop, a model as a parent, wrong totals, and changing, deleting or truncating the reports.

### For the owner to decide

Each of these was seen, and could hurt a user. NOTES.md or README.md gives the rule behind all but the last.

1. **Changing ADMIN_TOKEN doesn't lock out someone who had it.** A token from `POST /accounts/1/token` still added an admin after the setting was changed. Accounts can't be listed, so the only way to end such access is to replace the token of every id in turn.
2. **A model loses its own version without warning.** p has mail 1, and its model m has mail 2. After p is edited to 2 and back to 1, m ships 1. A reorganization has the same effect: a model with its own mail 1 was handed by a dissolve to a profile with mail 1, and then followed that profile's edit to 6. This comes from the spec's rule against overrides that change nothing.
3. **The changes that alter what ships aren't in the history.** After the two edits of p above, it was empty, so approvers can't see who changed m, or what it had.
4. **A report may not say who sent it.** A lift by an engineer whose account is named "admin" has `"made_by": "admin"`, just as the real admin's does.
5. **One hand-written override that changes nothing stops more than its own model.** Reading, editing or deleting that model got 500, and so did editing its parent, and `GET /suggestions`. Only deleting the row by hand mends it.
6. **A profile can't be dissolved into one below it.** That gets 409, `would_loop`, and is the open question in NOTES.md. Keeping the lower of two similar profiles takes a move and then a dissolve.
7. **Changes that wait behind large ones run out of time.** Of eight large plans sent at once, which take about 10 s each, two were carried out. The other three extracts got 503 after 30 s, and saved nothing, so their dissolves got 404. The notes only say that such callers wait.
8. **A report's `made_at` is when its request began,** and not when it was carried out. So when changes overlap, the history is in the true order but its times aren't, as with 925 of the 5,390 reports above.

## 2027-01-08, a second review, of cf16d92

**No bug found.** This looked where the review above didn't, again on the built server with Postgres.

- **A failing database.** Eight callers edited and reorganized for 90 s, retrying with their keys, while a proxy cut 1,810 database connections, 308 of them just after a commit was sent. The history was exactly the 1,662 reports that callers got, and no edit was lost.
- **Upgrades and backups.** A database made by the first complete build (4066ae7) read the same in a later build and in this one, with its reports, tokens and keys. So did one restored by `pg_restore`, and plans still worked on it.
- **Keys.** One reused for another request, after a delete, after a reply of over 1 MiB, and while its first request was still running after its caller had hung up. No change to the catalog was made twice within the key's day.
- **Suggestions at the real limit.** On 503 random catalogs close to 5,000 inherited entries, they matched the previews of all 4,522 plans that they weigh, of which 405 were over the limit.
- **Text.** 8,206 generated names, with every pair of ASCII punctuation marks. Each of the 7,883 that were accepted could be paged, picked, read and deleted. Also fields that belong to another plan, and 300,000 entries made of backslashes or control characters.
- **Size.** Full catalogs just after Postgres had analyzed them while small. The slowest change was an extract of 1,996 models from two parents, with the longest names and values. It took 20 s, as README.md says. With a preview, suggestions and two retries beside it, the server peaked at 3.1 GB.

### More for the owner to decide

Each of these was seen, and could hurt a user. README.md and NOTES.md don't mention 9 to 11. The rest follow from their rules.

9. **`Idempotency-Key` has two exceptions.** README.md says that a change isn't made twice with the same key.
   - `POST /accounts/2/token`, sent twice with one key, gave two tokens, and the first then got 401. A comment in the code says that's meant.
   - A key only lasts a day. A model's mail was set to 1 with a key, and then to 2. With the stored key aged by a day, repeating the first request set it back to 1.
10. **An unknown query parameter is ignored,** though an unknown JSON field gets 400. `POST /reorganizations?preview=true` carried out its plan, and `DELETE /models/m?dry=1` deleted m. `GET /models?parnet=eu` listed every model, and so did an empty `?parent=`, which a script could go on to edit or pick.
11. **An older copy of the server shows a dissolve without its `into`.** With 6b00268 running on the same database, as during an upgrade or after going back, such a report read as a plain dissolve. The stored report is intact.
12. **A plan changes what later edits and new models get, and a preview shows only counts.**
    - The profiles eu and us each had browser 1, and the models a and b. After a and b were extracted together, both profiles were edited to browser 2, and a still shipped 1.
    - base had antivirus 1, which two of its three models left out. The best suggestion was to lift base. A model that was added under base after that had no antivirus.
13. **Names that look the same are different models.** `air` was accepted beside `air` with a trailing space, and with a zero-width space. So were both of Unicode's ways to write `é`, and a name that's just a space. An edit or a pick can then go to the wrong one.
14. **A model that an early build named `x;..` can't be read or deleted.** It's still listed, but both requests get 400, and nothing can be renamed. This only matters if such a build was used.
