#!/usr/bin/env python3
"""Times an approved plan's report, on days that each have 600 other plans."""
import time

from service import ok, record, running, step, timed, whole_list

PLANS = 600
SINCE = "2020-01-01"


def action(kind, **fields):
    return {"type": kind, **fields}


def publish(pages):
    record([step(SINCE, "publish", page=page, address=f"/{page}") for page in pages])


def cite(address, anchor=None):
    link = {"source": "a blog", "address": address, "anchor": anchor, "cited_on": "2020-06-01"}
    return ok("POST", "/links", link)["id"]


def approved(on, *actions):
    plan = ok("POST", "/restructurings", {"on": on, "steps": actions})["id"]
    ok("POST", f"/changes/{plan}/approve")
    return plan


def summary(resolution):
    homes = [home["address"] for home in resolution["successors"]]
    return resolution["condition"], homes, resolution["shown"] and resolution["shown"]["page"]


def check_report(what, plan, link, with_plan):
    for query in ("&limit=1", ""):
        began = time.monotonic()
        with timed(f"report on {what}"):
            [item] = whole_list(f"/changes/{plan}/impact", query)
        assert time.monotonic() - began < 5
        assert item["id"] == link and item["without_plan"]["condition"] == "intact"
        assert summary(item["resolution"]) == with_plan


def merges_into_one_page(on):
    """The sections are recorded last, since each would slow down every approval."""
    pages = [f"p{n}" for n in range(PLANS)]
    publish(["ref"] + pages)
    link = cite("/p0")
    plans = [approved(on, action("merge", page=page, into="ref")) for page in pages]
    approved(on, action("publish", page="new", address="/p0"))
    record([step(SINCE, "add_section", section=f"s{n}-{k}", page=f"p{n}", anchor=f"s{n}-{k}")
            for n in range(PLANS) for k in range(10)])
    check_report("one of many merges into a page", plans[0], link, ("changed", ["/ref"], "new"))


with running(copies=1):
    merges_into_one_page("2040-01-01")
