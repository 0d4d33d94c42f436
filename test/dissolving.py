#!/usr/bin/env python3
"""Dissolves one large profile into another on the built server, with a catalog that's nearly full."""
from harness import call, reorganize, settings_of, with_server

MODELS, OWN = 1998, 144
SHARED = 5000 - OWN - 2


def run():
    call("POST", "/profiles", {"name": "old"}, 201)
    for model in range(MODELS):
        own = settings_of([model] * OWN, "own")
        call("POST", "/models", {"name": f"m{model}", "parent": "old", "settings": own}, 201)
    shared = settings_of([1] * SHARED, "shared")
    call("PATCH", "/profiles/old", {"settings": shared})

    # Each model would have to take over all that it inherits.
    plan = {"action": "dissolve", "profile": "old", "into": "new"}
    call("POST", "/profiles", {"name": "new"}, 201)
    assert reorganize(409, **plan)["code"] == "too_many_entries"

    # Now each only has to leave out one setting, which takes its line to exactly 5,000 entries.
    call("PATCH", "/profiles/new", {"settings": {**shared, "one": "more"}})
    assert call("POST", "/reorganizations/preview", plan)["entries_saved"] == SHARED - MODELS
    assert reorganize(**plan)["entries_saved"] == SHARED - MODELS
    for model in range(0, MODELS, 333):
        shown = call("GET", f"/models/m{model}")
        assert shown["parent"] == "new"
        assert shown["final"]["settings"] == {**shared, **settings_of([model] * OWN, "own")}


with_server(run)
