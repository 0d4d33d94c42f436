#!/usr/bin/env python3
"""Asks the built server for suggestions on large catalogs. --slowest adds those that cost the most."""
import random
import sys

from harness import among_readers, call, reorganize, settings_of, timed, with_server


def suggest():
    reply = call("GET", "/suggestions?limit=100")
    assert reply["complete"]
    return reply["items"]


def check_saving(suggestion):
    plan = {"profile": "new", **suggestion["plan"]}
    saved = call("POST", "/reorganizations/preview", plan)["entries_saved"]
    assert saved == suggestion["entries_saved"], plan


def with_siblings(count, entries, check):
    """Pairs of models pick each value at random, so nearly every override makes another group."""
    names = [f"m{model}" for model in range(count)]
    for model, name in enumerate(names):
        pair, chance = model // 2, random.Random(model // 2)
        settings = settings_of([pair] + [chance.randrange(2) for _ in range(entries - 1)])
        call("POST", "/models", {"name": name, "parent": "base", "settings": settings}, 201)
    check()
    for name in names:
        call("DELETE", f"/models/{name}", status=204)


def check_promised_size():
    took, found = timed(suggest)
    assert len(found) == 100 and took < 5, f"{len(found)} suggestions took {took:.1f} s"
    check_saving(found[0])
    check_saving(found[-1])


def check_full_catalog():
    def change():
        call("PATCH", "/profiles/aside", {})

    def preview():
        call("POST", "/reorganizations/preview", {"action": "lift", "profile": "aside"})

    call("POST", "/profiles", {"name": "aside"}, 201)
    found = among_readers(suggest, 1, [change, preview])
    check_saving(found[0])
    reorganize(action="dissolve", profile="aside")


def check_long_chain():
    """Each profile in a chain has two more beside the next, and all of those are alike."""
    levels, own = 666, settings_of([1] * 220)
    leaves = [f"{side}{level}" for level in range(levels) for side in "ab"]
    for level in range(levels):
        parent = f"p{level - 1}" if level else "base"
        call("POST", "/profiles", {"name": f"p{level}", "parent": parent}, 201)
    for leaf in leaves:
        call("POST", "/profiles", {"name": leaf, "parent": f"p{leaf[1:]}", "settings": own}, 201)
    inherited = settings_of([1] * (5000 - len(own)), "x")
    call("PATCH", "/profiles/base", {"settings": inherited})

    saved = (len(leaves) - 1) * len(own)
    plan = {"action": "extract", "profile": "new", "profiles": leaves}
    assert call("POST", "/reorganizations/preview", plan)["entries_saved"] == saved

    best = suggest()[0]
    assert best == {"plan": {"action": "lift", "profile": "base"}, "entries_saved": saved}
    assert reorganize(**best["plan"])["entries_saved"] == saved
    assert reorganize(**best["plan"])["entries_saved"] == 0
    assert suggest() == []
    assert reorganize(**plan)["entries_saved"] == 0
    for leaf in leaves[::111]:
        assert call("GET", f"/profiles/{leaf}")["final"]["settings"] == {**inherited, **own}


def run():
    call("POST", "/profiles", {"name": "base"}, 201)
    with_siblings(499, 200, check_promised_size)

    with_siblings(200, 1500, check_full_catalog)
    if "--slowest" in sys.argv:
        # A group costs as much to weigh as its members have entries, so large models are worst.
        with_siblings(60, 5000, check_full_catalog)
        check_long_chain()


with_server(run)
