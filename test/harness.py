"""Starts the built server and calls it, for the scripts beside this."""
import concurrent.futures
import http.client
import json
import os
import secrets
import subprocess
import sys
import time
import urllib.error
import urllib.request

URL, TOKEN = os.environ["URL"], secrets.token_hex(16)
NAME_SIZE, VALUE_SIZE = (200, 500) if "--longest" in sys.argv else (10, 10)


def settings_of(values, prefix=""):
    """A numbered setting for each value, with names and values padded to this run's sizes."""
    return {f"{prefix}{i}".zfill(NAME_SIZE): str(v).zfill(VALUE_SIZE) for i, v in enumerate(values)}


def call(method, path, body=None, status=200):
    request = urllib.request.Request(
        URL + path,
        None if body is None else json.dumps(body, separators=(",", ":")).encode(),
        {"Authorization": f"Bearer {TOKEN}", "Content-Type": "application/json"},
        method=method,
    )
    began = time.monotonic()
    try:
        reply = urllib.request.urlopen(request, timeout=120)
    except urllib.error.HTTPError as refusal:
        reply = refusal
    text = reply.read()
    if time.monotonic() - began > 0.5:
        print(f"{time.monotonic() - began:.1f} s: {method} {path} {str(body)[:60]}", flush=True)
    assert reply.status == status, (method, path, reply.status, text[:300])
    return json.loads(text) if text else None


def wait_until_up():
    for _ in range(300):
        try:
            return urllib.request.urlopen(URL + "/healthz", timeout=5)
        except OSError:
            time.sleep(0.1)
    raise SystemExit("the server didn't start")


def reorganize(status=201, **plan):
    return call("POST", "/reorganizations", plan, status)


def among_readers(request, times, others=()):
    """Sends a long request several times at once, and checks that no read waits for it.

    Nor may any of the calls in `others`.
    """
    # A connection stays on one core, so there are enough of these to have some on each.
    readers = [http.client.HTTPConnection(URL.removeprefix("http://")) for _ in range(32)]

    def read(reader):
        reader.request("GET", "/profiles?limit=1", headers={"Authorization": f"Bearer {TOKEN}"})
        assert json.load(reader.getresponse())["items"]

    def longest_wait():
        return max([timed(read, each)[0] for each in readers] + [timed(each)[0] for each in others])

    alone, reply = timed(request)
    longest = longest_wait()

    # They take turns, and rightly get 504 after 30 s, so only send as many as can finish.
    times = max(1, min(times, int(24 // alone)))
    with concurrent.futures.ThreadPoolExecutor() as pool:
        sent = [pool.submit(request) for _ in range(times)]
        while not all(each.done() for each in sent):
            longest = max(longest, longest_wait())
            time.sleep(0.05)

    assert all(each.result() == reply for each in sent)
    print(f"{longest:.2f} s: the longest that another caller waited", flush=True)
    assert longest < alone / 2, f"a caller waited {longest:.1f} s, of the {alone:.1f} s that one takes"
    return reply


def timed(action, *arguments):
    began = time.monotonic()
    result = action(*arguments)
    return time.monotonic() - began, result


def with_server(run):
    server = subprocess.Popen([os.environ["PROGRAM"]], env={**os.environ, "ADMIN_TOKEN": TOKEN})
    try:
        wait_until_up()
        run()
    finally:
        server.terminate()
        server.wait()
