# Tidying Preinstall Profiles

An HTTP service on Postgres that holds the programs and settings that each computer model ships with. Models inherit those from a tree of profiles, and override what differs. Release engineers lift repeated choices into a shared profile, or dissolve or move a profile, without changing what any model ships with. Approvers see how many entries each of those saved.

## Running it

Postgres 14 or later has to be installed. This builds the server, and runs it at http://127.0.0.1:8080 on a development database:

    export ADMIN_TOKEN=$(openssl rand -hex 16)
    stet run

`stet release` builds one for production, which takes its database from DATABASE_URL, and also reads HOST, PORT and HOSTS. Reorganizing a full catalog takes a few seconds, and up to about 750 MB.

In another shell that has the same ADMIN_TOKEN:

    api() { path=$1; shift; curl -s "127.0.0.1:8080$path" -H "Authorization: Bearer $ADMIN_TOKEN" "$@"; echo; }
    api /models --json '{"name": "air", "programs": {"mail": "4", "game": "1"}, "settings": {"lang": "en"}}'
    api /models --json '{"name": "go", "programs": {"mail": "4", "game": "1"}, "settings": {"lang": "en"}}'
    api /models --json '{"name": "pro", "programs": {"mail": "4"}, "settings": {"lang": "en"}}'
    api /reorganizations --json '{"action": "extract", "profile": "laptops", "models": ["air", "go", "pro"]}'
    api /models/pro

That turns 8 entries into 4. pro ships as it did, and its one exception is to leave the game out:

    {"name":"pro","parent":"laptops","overrides":{"programs":{"game":null},"settings":{}},"final":{"programs":{"mail":"4"},"settings":{"lang":"en"}}}

## The API

A *choice* is a program's version or a setting's value, as text, or null to leave it out. An *entry* is one override, of one profile or model. Each account is an approver, an engineer or an admin, and each of those may do all that the one before may.

| Route | Who | What it does |
|-|-|-|
| `GET /models`, `GET /profiles` | approver | Lists names and parents. `?parent=` narrows the list |
| `GET /models/:name`, `GET /profiles/:name` | approver | Shows its `overrides`, and the `final` choices that it ends up with |
| `POST /models`, `POST /profiles` | engineer | Adds one, from a `name` and an optional `parent`, `programs` and `settings` |
| `PATCH /models/:name`, `PATCH /profiles/:name` | engineer | Sets the `programs` and `settings` that are sent. Unlike a reorganization, this changes what ships. To inherit an item again, send the inherited value |
| `DELETE /models/:name` | engineer | Deletes a model. To delete a profile, dissolve it |
| `POST /reorganizations` | engineer | Carries out a plan, and reports `entries_before`, `entries_after` and `entries_saved` |
| `POST /reorganizations/preview` | approver | Gives those counts for a plan, and changes nothing |
| `GET /reorganizations`, `GET /reorganizations/:id` | approver | Shows the reports, newest first, with each plan, who sent it and when |
| `POST /accounts` | admin | Adds an account, from a `name` and a `role` |
| `POST /accounts/:id/token` | admin | Returns a bearer token for it, and ends its last one |

| Plan | What it does |
|-|-|
| `{"action": "extract", "profile": NEW, "models": […]}` | Gives the models a new parent, which has their majority choices |
| `{"action": "dissolve", "profile": NAME}` | Deletes a profile, and pushes its entries down to its children |
| `{"action": "move", "name": NAME, "parent": PROFILE}` | Gives a profile or a model another parent, or none, and pushes what it used to inherit down into it |

A list takes `limit` and `after`, which is the last page's `next`. A change that's sent again with the same `Idempotency-Key` header isn't made twice. A refusal has an `error` in words, and one from the catalog also has a `code`, and the `name` that's at fault if there's one.

## What's proved, and what's tested

These are proved of the code that changes a catalog in memory, for every catalog and plan:
- A reorganization adds or removes no model, and leaves each with exactly the same programs and settings.
- A new parent's children are exactly the picked models. It has an entry only for a choice that more than half of them share, and it ends up with every such choice.
- No profile inherits from itself, and no profile or model has an override that changes nothing, after any kind of change.
- The number of entries saved is the number before, less the number after.

The rest is only tested:
- Loading the right part of the catalog, saving it, the whole catalog's counts and the JSON. Generated requests are sent to the server, on Postgres, and compared with a plain catalog that shares none of its code.
- What a `PATCH` changes, where a new parent or a dissolved profile's children are put, and that a valid plan isn't refused. The same comparison covers those.
- Roles, requests that race, and a reorganization that meets a crash or a lost reply.
- The quotas, which test/largest.py fills on the built server.

Rows are also checked as they're loaded, so a loop or an idle override that was written by hand gives a 500, and not a wrong answer.
