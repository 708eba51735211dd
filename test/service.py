"""Starts the built server and calls it, for the scripts in this folder."""
import http.client
import json
import os
import subprocess
import time
from contextlib import contextmanager

TOKEN = "a token that only these scripts use"
PORTS = [int(os.environ["PORT"]), int(os.environ["PORT"]) + 1]
MAX_STEPS = 1000


def call(method, path, body=None, copy=0):
    connection = http.client.HTTPConnection("127.0.0.1", PORTS[copy], timeout=60)
    headers = {"Authorization": f"Bearer {TOKEN}", "Content-Type": "application/json"}
    connection.request(method, path, None if body is None else json.dumps(body), headers)
    response = connection.getresponse()
    text = response.read()
    connection.close()
    return response.status, json.loads(text) if text.startswith(b"{") else text


def ok(method, path, body=None, copy=0):
    status, reply = call(method, path, body, copy)
    assert status < 300, (method, path, status, reply)
    return reply


def whole_list(path, query="", after=0):
    items = []
    while after is not None:
        page = ok("GET", f"{path}?after={after}{query}")
        items += page["items"]
        after = page.get("next")
    return items


def step(on, kind, **fields):
    return {"on": on, "type": kind, **fields}


def record(steps):
    for at in range(0, len(steps), MAX_STEPS):
        ok("POST", "/records", {"steps": steps[at:at + MAX_STEPS]})


def cite(address, anchor=None, on="2020-06-01", copy=0):
    link = {"source": "a blog", "address": address, "anchor": anchor, "cited_on": on}
    return ok("POST", "/links", link, copy)["id"]


@contextmanager
def timed(what):
    began = time.monotonic()
    yield
    print(f"{time.monotonic() - began:6.2f} s  {what}", flush=True)


def wait_until_up(copy):
    for _ in range(300):
        try:
            return ok("GET", "/healthz", copy=copy)
        except OSError:
            time.sleep(0.1)
    raise AssertionError("the server didn't start")


@contextmanager
def running(copies):
    servers = [
        subprocess.Popen([os.environ["PROGRAM"]], stderr=open(f"server{port}.log", "w"),
                         env={**os.environ, "PORT": str(port), "ADMIN_TOKEN": TOKEN})
        for port in PORTS[:copies]
    ]
    try:
        for copy in range(copies):
            wait_until_up(copy)
        yield
    finally:
        for server in servers:
            server.terminate()
            server.wait()
