# Reviews

## 2027-01-08, of d409f42

**No bug found.** All of this was tried on the built server, with Postgres.

- **Rules.** 4,800 random adds, edits and plans, with `into` among them, agreed with a model written for this review: overrides, final choices, previews, reports, refusals' statuses and suggestions.
- **Input.** About 50 odd names in paths, filters, page cursors and plans, malformed and repeated JSON fields, odd values of `into`, and the edges of the limits on names, values, 2,000 profiles and models, and 5,000 inherited entries.
- **Callers.** Strangers, each role, repeated keys, and two admins replacing each other's tokens. Twelve callers reorganized through two copies of the server, one of which was killed every 3 s. Each of the 5,390 accepted plans had exactly one report, the counts followed on from each other, and no read showed a model shipping anything else.
- **Size.** Nearly full catalogs with the longest names and values, a chain of 1,998 profiles, 78 MB of suggestions, and previews whose callers hung up. The slowest change by itself took 14 s. With the longest names for the models too, the server peaked at about 1.5 GB.
- **The database,** by hand. It refused a loop, a model as a parent, wrong totals, and changing, deleting or truncating the reports.

### For the owner to decide

Each of these was seen, and could hurt a user. NOTES.md or README.md gives the rule behind all but the last.

1. **Changing ADMIN_TOKEN doesn't lock out someone who had it.** A token from `POST /accounts/1/token` still added an admin after the setting was changed. Accounts can't be listed, so the only way to end such access is to replace the token of every id in turn.
2. **A model loses its own version without warning.** p has mail 1, and its model m has mail 2. After p is edited to 2 and back to 1, m ships 1. A reorganization has the same effect: a model with its own mail 1 was handed by a dissolve to a profile with mail 1, and then followed that profile's edit to 6. This comes from the spec's rule against overrides that change nothing.
3. **The changes that alter what ships aren't in the history.** After the two edits of p above, it was empty, so approvers can't see who changed m, or what it had.
4. **A report may not say who sent it.** A lift by an engineer whose account is named "admin" has `"made_by": "admin"`, just as the real admin's does.
5. **One hand-written override that changes nothing stops more than its own model.** Reading, editing or deleting that model got 500, and so did editing its parent, and `GET /suggestions`. Only deleting the row by hand mends it.
6. **A profile can't be dissolved into one below it.** That gets 409, `would_loop`, and is the open question in NOTES.md. Keeping the lower of two similar profiles takes a move and then a dissolve.
7. **Changes that wait behind large ones run out of time.** Of eight large plans sent at once, which take about 10 s each, two were carried out. The other three extracts got 503 after 30 s, and saved nothing, so their dissolves got 404. The notes only say that such callers wait.
8. **A report's `made_at` is when its request began,** and not when it was carried out. So when changes overlap, the history is in the true order but its times aren't, as with 925 of the 5,390 reports above.
