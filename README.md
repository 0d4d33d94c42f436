# Tidying Preinstall Profiles

A computer maker has hundreds of models, and their lists of preinstalled programs and settings repeat each other. This HTTP service keeps those lists in Postgres, and lets release engineers clear out the repetition without changing what any model ships with. It suggests what to tidy, and tells approvers how much each change saved.

A *choice* is a program's version or a setting's value, as text, or null to leave it out. A *model* inherits its choices from its parent, which is a *profile*, and a profile can have a parent too. Each of them *overrides* the choices in which it differs from its parent. An *entry* is one override, of one profile or model, so a tidier catalog has fewer entries. A *plan* asks for a reorganization, such as giving several models a common parent.

## An example

Postgres 14 or later has to be installed. This builds the server, and runs it at http://127.0.0.1:8080 on a development database:

    export ADMIN_TOKEN=just-for-this-example
    stet run

In another shell, add three models. They have 8 entries among them.

    export ADMIN_TOKEN=just-for-this-example
    api() { route=$1; shift; curl -s "127.0.0.1:8080$route" -H "Authorization: Bearer $ADMIN_TOKEN" "$@"; echo; }
    api /models --json '{"name": "air", "programs": {"mail": "4", "game": "1"}, "settings": {"lang": "en"}}'
    api /models --json '{"name": "go", "programs": {"mail": "4", "game": "1"}, "settings": {"lang": "en"}}'
    api /models --json '{"name": "pro", "programs": {"mail": "4"}, "settings": {"lang": "en"}}'

Ask for suggestions. The best is to extract a common parent from all three, which saves 4 entries.

    api /suggestions
    # {"items":[{"plan":{"action":"extract","models":["air","go","pro"],"profiles":[]},"entries_saved":4},{"plan":{"action":"extract","models":["air","go"],"profiles":[]},"entries_saved":3}],"complete":true}

Choose a name for that parent, and preview the plan. This changes nothing.

    plan='{"action": "extract", "profile": "laptops", "models": ["air", "go", "pro"]}'
    api /reorganizations/preview --json "$plan"
    # {"entries_before":8,"entries_after":4,"entries_saved":4}

Carry it out. The answer is a report with the same counts, which stays in the history for approvers to read.

    api /reorganizations --json "$plan"

The `final` choices of pro show that it ships as before. It now inherits them from laptops, and its one entry leaves the game out.

    api /models/pro
    # {"name":"pro","parent":"laptops","overrides":{"programs":{"game":null},"settings":{}},"final":{"programs":{"mail":"4"},"settings":{"lang":"en"}}}

A plan keeps what today's models ship, but it changes what later edits and new models get. A model that has a new parent follows that parent's edits, and may no longer follow the old one's. After a lift, which moves the children's majority choices up into their profile, a new model may lack a program that the profile used to give. A preview shows only the counts, so it won't warn you of either.

## The API

Each account is an approver, an engineer or an admin, and each of those may do all that the one before may.

| Route | Who | What it does |
|-|-|-|
| `GET /models`, `GET /profiles` | approver | Lists names and parents. `?parent=` narrows the list |
| `GET /models/:name`, `GET /profiles/:name` | approver | Shows its `overrides`, and the `final` choices that it ends up with |
| `POST /models`, `POST /profiles` | engineer | Adds one, from a `name` and an optional `parent`, `programs` and `settings` |
| `PATCH /models/:name`, `PATCH /profiles/:name` | engineer | Sets the `programs` and `settings` that are sent. Unlike a reorganization, this changes what ships. To inherit an item again, send the inherited value |
| `DELETE /models/:name` | engineer | Deletes a model. To delete a profile, dissolve it |
| `POST /reorganizations` | engineer | Carries out a plan, and reports `entries_before`, `entries_after` and `entries_saved` |
| `POST /reorganizations/preview` | approver | Gives those counts for a plan, and changes nothing |
| `GET /suggestions` | approver | Lists the plans that would save the most entries, and changes nothing |
| `GET /reorganizations`, `GET /reorganizations/:id` | approver | Shows the reports, newest first, with each plan, its sender's name and id as `made_by` and `made_by_id`, and when it was carried out as `made_at` |
| `GET /accounts` | admin | Lists each account's `id`, `name` and `role`, by rising id |
| `POST /accounts` | admin | Adds an account, from a `name` and a `role` |
| `POST /accounts/:id/token` | admin | Returns a bearer token for it, and ends its last one. Account 1 gets 409, since only ADMIN_TOKEN signs in as that |

### Plans

| Plan | What it does |
|-|-|
| `{"action": "extract", "profile": NEW, "models": […], "profiles": […]}` | Gives those models and profiles a new parent, which has their majority choices. One list may be missing or empty. Nothing can be picked together with a profile above it |
| `{"action": "lift", "profile": NAME}` | Works up through a profile's branch, from the bottom. Each profile with two or more children takes the choices that more than half of them end up with |
| `{"action": "dissolve", "profile": NAME}` | Deletes a profile, and pushes its entries down to its children |
| `{"action": "dissolve", "profile": NAME, "into": PROFILE}` | Deletes a profile, and hands its children to another one, which stays as it was. `into` can't be the profile itself, or one below it |
| `{"action": "move", "name": NAME, "parent": PROFILE}` | Gives a profile or a model another parent, or none, and pushes what it used to inherit down into it |

### Requests and refusals

A list takes `limit` and `after`, which is the last page's `next`, or empty for the first page. A query parameter that its route doesn't take gets 400, with its name as the `field`, and nothing changes. Case matters, and an empty `parent` gets 400 too. Only `GET /healthz` ignores its query.

A new profile's or model's name gets 400 if it begins or ends with white space, as Unicode defines that, or has U+00AD, U+200B, U+2060 or U+FEFF anywhere. Whatever already has such a name can still be used in every way. Names are otherwise compared exactly, so the two ways to write `é`, U+00E9 and `e` with U+0301, make different names.

A change that's sent again with the same `Idempotency-Key` header within a day isn't made twice. The exception is a request for a token, which gets a new one each time. A refusal has an `error` in words, and one from the catalog also has a `code`, and the `name` that's at fault if there's one.

Changes to the catalog take turns. One that waits 30 seconds behind large ones gets 503, and saves nothing.

The catalog has three *quotas*. It holds up to 2,000 profiles and models, and 300,000 entries. One profile or model, together with the profiles above it, holds up to 5,000 entries. A change whose final result would go past any of those gets 409.

### Suggestions

`GET /suggestions` weighs a lift of each profile, and an extract of each group of two or more siblings that are all those with some override. The profiles and models that have no parent count as siblings too. It lists the plans that save an entry and fit the quotas, with the largest saving first. `limit` is 1 to 100, or 20 if it's missing, and there are no further pages. To follow a suggested extract, add a `profile` with a free name. Each plan is weighed alone, so ask again after carrying one out.

Every plan is weighed, however large the catalog is, so `complete` is always true. Reads, previews and changes go on meanwhile.

## What's proved, and what's tested

### Proved

These hold for the whole catalog, whatever is in it, even though a request only loads a part. `update` in src/whole.stet has the claims.
- A reorganization adds or removes no model, and leaves each with exactly the same programs and settings.
- An extract's new parent has exactly the picked models and profiles as its children, and none of those was below another. It goes under the lowest profile that was above them all.
- That parent has an entry only for a choice that more than half of its children share, and it ends up with every such choice.
- A dissolved profile is gone. Its children are under `into` if that was sent, and otherwise under its parent. A moved profile or model has the parent that was asked for.
- After an extract, a dissolve or a move, every remaining profile and model has the same final choices. Only those that were picked, handed over or moved get another parent or other overrides.
- After a lift, each profile in the branch that has two or more children ends up with every choice that more than half of them end up with. Every other final choice is as it was. No profile or model is added, deleted or moved, and nothing outside the branch changes.
- A lift never adds to the total of entries, and the same lift again changes nothing. The claim for the second lift is `lifting_again_changes_nothing`, in src/proofs/lifts.stet.
- After a `PATCH`, the profile or model has the choices that were sent, and so does everything that inherited those items from it. Every other final choice stays as it was, and nothing moves.
- A new profile or model ends up with what was sent, and inherits the rest. Adding one, or deleting a model, changes nothing else.
- No profile inherits from itself, and no profile or model has an override that changes nothing, after any kind of change.
- The rows that a change hands to the database describe exactly the changed catalog, and its counts of entries before and after are the true ones.
- A catalog that's within its quotas stays within them.
- A change is refused if it needs a profile or a model that isn't there, reuses a name, would make a loop, or picks something together with a profile above it. The catalog refuses no other change, except for a quota.

These are proved too:
- A catalog that's within its quotas refuses a change for its size only if the result would go past one. One case is only tested: an extract or a dissolve stops early, once what it has moved has more entries than a whole catalog may.
- Only an engineer or an admin can write to the catalog. Every write goes through `storage.update`, which asks for the lock before it loads, and saves what it worked out from that load.
- Every request that writes checks its caller's token again before it commits. That the check refuses a replaced token is only tested.
- A caller who's known by a stored token is never account 1. That the only other way to sign in is with the current ADMIN_TOKEN is only tested.
- A report is made from the plan that was carried out, and its counts before and after. Storing and showing it, and working out its `entries_saved`, are only tested.
- No choice is lost or altered in turning a request's programs and settings into overrides, or a profile or a model into a reply.

### Where the proofs stop

The proofs begin once a request has been read. That a route asks for the change that was sent, and knows its caller's role, is only tested.

They can't see what an SQL statement does. They take for granted that `storage.load` returns the rows that it's asked for, that `storage.save` writes the rows that it's given, that the lock keeps other changes out, and that the stored totals are right. They say nothing about a request that panics or runs out of time, or one that the database fails.

They don't cover previews or suggestions, so the savings that those promise are only tested.

### Checked at run time

The database refuses these, whoever sends them, and src/database.tests tries each:
- A loop of any length, or a model as a parent.
- Totals that aren't the numbers of rows. It counts those itself, so a change that has miscounted is rolled back.
- A report whose `entries_after` isn't that total, and any change to a report or deletion of one.
- A token for account 1.

It doesn't know the quotas, and accepts an override that changes nothing. Rows are checked as they're loaded, so such an override that was written by hand gives a 500, and not a wrong answer. That goes for all that's below it too, and for suggestions, until the row is deleted by hand.

### Only tested

- The statements that load and save are tried on generated trees in Postgres.
- Generated requests are sent to the server, and its answers are compared with those of a plain catalog that shares none of its code. That checks that each route makes the right change, shows the right JSON or gives the right refusal, that a refused change saves nothing, that a preview has the plan's counts, and that a valid request doesn't end in a 500. It's done with the real quotas, and again with ones that the catalog has almost reached.
- Suggestions for generated catalogs are compared with the plain catalog's, and with the outcome of every real plan, under quotas that are loose, tight or already exceeded. That checks which are listed, their order, and that each is accepted and saves what it said.
- Tests cover who may call each route, requests that race, and a reorganization that meets a crash or a lost reply.
- Every route refuses a query parameter that it doesn't take, and stores nothing.
- A report has its sender's id, and its time comes after any wait and not before the last report's.
- A new name can be used in a path, and has no stray space.
- The quotas' real sizes are tried by test/largest.py, which fills them on the built server. It also sends the largest requests, and reads during long previews. test/tidying.py times suggestions, and reads, previews and changes during them. test/dissolving.py dissolves a profile of 1,998 models into another. slow/ has all three with the longest names and values, and the catalogs that cost suggestions and lifts the most.

## Operating it

`stet release` builds the server for production. It takes its database from DATABASE_URL, and also reads HOST, PORT and HOSTS. ADMIN_TOKEN has to be a secret of at least 16 bytes, such as `openssl rand -hex 16` prints.

### Time and memory

Reorganizing a full catalog takes a few seconds. With the longest names and values, it takes up to about 20 of the 30 seconds that a request may have. A change can then need 1.5 GB, and a preview and a request for suggestions beside it can each need as much again. While a change computes for over a second, other requests on its core wait, and `GET /healthz` answers 503.

Suggestions take about a second for 500 profiles and models of 200 entries each. A full catalog takes a few seconds, or about 13 if it has 60 siblings of 5,000 entries that all partly agree.

### Locking out someone who had ADMIN_TOKEN

They may have added accounts, and may have taken a token for any account but 1.

1. Change ADMIN_TOKEN, and restart every copy of the server. Use the new one for the steps below.
2. List the accounts with `GET /accounts`, through to the last page.
3. Replace the token of each admin but account 1, with `POST /accounts/:id/token`.
4. List the accounts again, and then try each of the new tokens. If there's a new admin, or a token gets 401, they used one admin's token before you reached it, so go back to step 2. If that keeps happening, do this while only you can reach the server.
5. Replace the token of every engineer and approver too.
6. Give the new tokens to the accounts' rightful owners, and throw away the rest. An account can't be deleted, but nobody can use one without its token.
