#!/usr/bin/env python3
"""Fills the built server to its quotas, and runs each route on that catalog."""
from harness import among_readers, call, reorganize, settings_of, with_server

MODELS, ITEMS, LEVELS = 999, 300, 1000


def programs_of(model):
    """Each model has its own version of one program, and the usual one of the rest."""
    return {f"program-{i}": "beta" if i == model % ITEMS else "1.0" for i in range(ITEMS)}


def check_models():
    for model in range(0, MODELS, 37):
        assert call("GET", f"/models/m{model}")["final"]["programs"] == programs_of(model)


def check_largest_bodies():
    """Only the limit on a request's size bounds these, since no quota is checked beforehand."""
    items = [f"{i:x}" for i in range(320_000)]
    for value in (None, ""):
        settings = {"settings": dict.fromkeys(items, value)}
        for path in ("/profiles/p0", "/profiles/common", "/models/m0"):
            if value is None:  # They aren't inherited, so leaving them out changes nothing.
                assert call("PATCH", path, settings) == call("GET", path)
            else:
                assert call("PATCH", path, settings, 409)["code"] == "too_many_entries"
        for path in ("/profiles", "/models"):
            new = {"name": "extra", "parent": "common", **settings}
            assert call("POST", path, new, 409)["code"] == "too_many_names"

    plan = {"action": "extract", "profile": "extra", "models": items}
    for path in ("/reorganizations", "/reorganizations/preview"):
        assert call("POST", path, plan, 404)["code"] == "unknown_model"

    plan = {"action": "extract", "profile": "extra", "profiles": ["p0"] + items}
    for path in ("/reorganizations", "/reorganizations/preview"):
        assert call("POST", path, plan, 404)["code"] == "unknown_profile"

    # This is refused before its body is read, and the reply still has to arrive.
    assert call("POST", "/reorganizations?preview=true", plan, 400)["field"] == "preview"
    for name, count in (("x", 2000), ("x" * 4000, 1)):
        assert call("GET", "/models?" + "&".join([name] * count), status=400)["field"] == name


def run():
    names = [f"m{model}" for model in range(MODELS)]
    for model, name in enumerate(names):
        call("POST", "/models", {"name": name, "programs": programs_of(model)}, 201)

    # The catalog has room for exactly one more list of that size.
    extra = {"name": "extra", "programs": programs_of(0), "settings": {"one": "more"}}
    assert call("POST", "/profiles", extra, 409)["code"] == "too_many_entries"

    plan = {"action": "extract", "profile": "common", "models": names}
    saved = MODELS * ITEMS - (ITEMS + MODELS)
    assert call("POST", "/reorganizations/preview", plan)["entries_saved"] == saved
    assert reorganize(**plan)["entries_saved"] == saved
    check_models()

    # Put the models at the bottom of a chain that uses up all the names. It's quicker to build
    # in short pieces, and then to join those.
    for level in range(LEVELS):
        parent = f"p{level - 1}" if level % 50 else None
        call("POST", "/profiles", {"name": f"p{level}", "parent": parent}, 201)
    for level in range(50, LEVELS, 50):
        reorganize(action="move", name=f"p{level}", parent=f"p{level - 1}")
    assert call("POST", "/models", {"name": "extra"}, 409)["code"] == "too_many_names"
    assert reorganize(action="move", name="common", parent=f"p{LEVELS - 1}")["entries_saved"] == 0
    assert reorganize(409, action="move", name="p0", parent="common")["code"] == "would_loop"

    # Give them as many inherited entries as they may have, which is too many to push down.
    settings = settings_of(["x"] * (5000 - ITEMS - 1))
    call("PATCH", "/profiles/p0", {"settings": settings})
    assert call("GET", "/models/m0")["final"]["settings"] == settings
    refusal = call("PATCH", "/profiles/p1", {"settings": {"one": "more"}}, 409)
    assert refusal["code"] == "too_many_inherited"

    check_largest_bodies()

    # The models already follow their parent, and no name is left for an extract.
    assert call("GET", "/suggestions") == {"items": [], "complete": True}
    assert reorganize(action="lift", profile="p0")["entries_saved"] == 0

    # This computes for the longest, and when it's carried out, with its transaction open. One
    # model is moved away, since siblings are much quicker to extract.
    plan["profile"] = "second"
    reorganize(action="move", name="m0", parent=f"p{LEVELS - 1}")
    refusal = among_readers(lambda: call("POST", "/reorganizations/preview", plan, 409), 4)
    assert refusal["code"] == "too_many_names"
    assert reorganize(409, **plan)["code"] == "too_many_names"
    reorganize(action="move", name="m0", parent="common")

    assert reorganize(action="move", name="common")["entries_saved"] == -len(settings)
    assert reorganize(409, action="dissolve", profile="common")["code"] == "too_many_entries"
    into_chain = {"action": "dissolve", "profile": "common", "into": f"p{LEVELS - 1}"}
    assert reorganize(409, **into_chain)["code"] == "too_many_entries"

    call("PATCH", "/profiles/common", {"settings": dict.fromkeys(settings)})
    call("PATCH", "/profiles/p0", {"settings": dict.fromkeys(settings)})
    assert call("POST", "/reorganizations/preview", into_chain)["entries_saved"] == -saved
    assert reorganize(action="dissolve", profile="common")["entries_saved"] == -saved
    check_models()


with_server(run)
