#!/usr/bin/env python3
"""Fills the built server to its quotas, and runs each route on that catalog."""
import concurrent.futures
import http.client
import json
import os
import secrets
import subprocess
import sys
import time
import urllib.error
import urllib.request

URL, TOKEN = os.environ["URL"], secrets.token_hex(16)
MODELS, ITEMS, LEVELS = 999, 300, 1000
NAME_SIZE, VALUE_SIZE = (200, 500) if "--longest" in sys.argv else (10, 10)


def call(method, path, body=None, status=200):
    request = urllib.request.Request(
        URL + path,
        None if body is None else json.dumps(body, separators=(",", ":")).encode(),
        {"Authorization": f"Bearer {TOKEN}", "Content-Type": "application/json"},
        method=method,
    )
    began = time.monotonic()
    try:
        reply = urllib.request.urlopen(request, timeout=120)
    except urllib.error.HTTPError as refusal:
        reply = refusal
    text = reply.read()
    if time.monotonic() - began > 0.5:
        print(f"{time.monotonic() - began:.1f} s: {method} {path} {str(body)[:60]}", flush=True)
    assert reply.status == status, (method, path, reply.status, text[:300])
    return json.loads(text) if text else None


def wait_until_up():
    for _ in range(300):
        try:
            return urllib.request.urlopen(URL + "/healthz", timeout=5)
        except OSError:
            time.sleep(0.1)
    raise SystemExit("the server didn't start")


def programs_of(model):
    """Each model has its own version of one program, and the usual one of the rest."""
    return {f"program-{i}": "beta" if i == model % ITEMS else "1.0" for i in range(ITEMS)}


def reorganize(status=201, **plan):
    return call("POST", "/reorganizations", plan, status)


def check_models():
    for model in range(0, MODELS, 37):
        assert call("GET", f"/models/m{model}")["final"]["programs"] == programs_of(model)


def check_largest_bodies():
    """Only the limit on a request's size bounds these, since no quota is checked beforehand."""
    items = [f"{i:x}" for i in range(320_000)]
    for value in (None, ""):
        settings = {"settings": dict.fromkeys(items, value)}
        for path in ("/profiles/p0", "/profiles/common", "/models/m0"):
            if value is None:  # They aren't inherited, so leaving them out changes nothing.
                assert call("PATCH", path, settings) == call("GET", path)
            else:
                assert call("PATCH", path, settings, 409)["code"] == "too_many_entries"
        for path in ("/profiles", "/models"):
            new = {"name": "extra", "parent": "common", **settings}
            assert call("POST", path, new, 409)["code"] == "too_many_names"

    plan = {"action": "extract", "profile": "extra", "models": items}
    for path in ("/reorganizations", "/reorganizations/preview"):
        assert call("POST", path, plan, 404)["code"] == "unknown_model"


def preview_among_readers(plan, status):
    """Sends several long previews at once, and checks that other callers don't wait for them."""
    # A connection stays on one core, so there are enough of these to have some on each.
    readers = [http.client.HTTPConnection(URL.removeprefix("http://")) for _ in range(32)]

    def preview():
        return call("POST", "/reorganizations/preview", plan, status)

    def time_to_read(reader):
        began = time.monotonic()
        reader.request("GET", "/profiles?limit=1", headers={"Authorization": f"Bearer {TOKEN}"})
        assert json.load(reader.getresponse())["items"]
        return time.monotonic() - began

    began = time.monotonic()
    reply = preview()
    alone = time.monotonic() - began

    longest = max(map(time_to_read, readers))
    with concurrent.futures.ThreadPoolExecutor() as pool:
        previews = [pool.submit(preview) for _ in range(4)]
        while not all(each.done() for each in previews):
            longest = max(longest, *map(time_to_read, readers))
            time.sleep(0.05)

    assert all(each.result() == reply for each in previews)
    assert longest < alone / 2, f"a reader waited {longest:.1f} s, and a preview takes {alone:.1f} s"
    return reply


def run():
    names = [f"m{model}" for model in range(MODELS)]
    for model, name in enumerate(names):
        call("POST", "/models", {"name": name, "programs": programs_of(model)}, 201)

    # The catalog has room for exactly one more list of that size.
    extra = {"name": "extra", "programs": programs_of(0), "settings": {"one": "more"}}
    assert call("POST", "/profiles", extra, 409)["code"] == "too_many_entries"

    plan = {"action": "extract", "profile": "common", "models": names}
    saved = MODELS * ITEMS - (ITEMS + MODELS)
    assert call("POST", "/reorganizations/preview", plan)["entries_saved"] == saved
    assert reorganize(**plan)["entries_saved"] == saved
    check_models()

    # Put the models at the bottom of a chain that uses up all the names. It's quicker to build
    # in short pieces, and then to join those.
    for level in range(LEVELS):
        parent = f"p{level - 1}" if level % 50 else None
        call("POST", "/profiles", {"name": f"p{level}", "parent": parent}, 201)
    for level in range(50, LEVELS, 50):
        reorganize(action="move", name=f"p{level}", parent=f"p{level - 1}")
    assert call("POST", "/models", {"name": "extra"}, 409)["code"] == "too_many_names"
    assert reorganize(action="move", name="common", parent=f"p{LEVELS - 1}")["entries_saved"] == 0
    assert reorganize(409, action="move", name="p0", parent="common")["code"] == "would_loop"

    # Give them as many inherited entries as they may have, which is too many to push down.
    settings = {f"{i:0{NAME_SIZE}}": "x" * VALUE_SIZE for i in range(5000 - ITEMS - 1)}
    call("PATCH", "/profiles/p0", {"settings": settings})
    assert call("GET", "/models/m0")["final"]["settings"] == settings
    refusal = call("PATCH", "/profiles/p1", {"settings": {"one": "more"}}, 409)
    assert refusal["code"] == "too_many_inherited"

    check_largest_bodies()

    # This computes for the longest, and when it's carried out, with its transaction open.
    plan["profile"] = "second"
    assert preview_among_readers(plan, 409)["code"] == "too_many_names"
    assert reorganize(409, **plan)["code"] == "too_many_names"

    assert reorganize(action="move", name="common")["entries_saved"] == -len(settings)
    assert reorganize(409, action="dissolve", profile="common")["code"] == "too_many_entries"

    call("PATCH", "/profiles/common", {"settings": dict.fromkeys(settings)})
    call("PATCH", "/profiles/p0", {"settings": dict.fromkeys(settings)})
    assert reorganize(action="dissolve", profile="common")["entries_saved"] == -saved
    check_models()


server = subprocess.Popen([os.environ["PROGRAM"]], env={**os.environ, "ADMIN_TOKEN": TOKEN})
try:
    wait_until_up()
    run()
finally:
    server.terminate()
    server.wait()
