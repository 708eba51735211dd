#!/usr/bin/env python3
"""Times an approved plan's report, on days that each have 600 other plans."""
import time

from service import cite, ok, record, running, step, timed, whole_list

PLANS = 600
MIDDLE = PLANS // 2
SINCE = "2020-01-01"


def action(kind, **fields):
    return {"type": kind, **fields}


def publish(pages):
    record([step(SINCE, "publish", page=page, address=f"/{page}") for page in pages])


def approved(on, *actions):
    plan = ok("POST", "/restructurings", {"on": on, "steps": actions})["id"]
    ok("POST", f"/changes/{plan}/approve")
    return plan


def summary(resolution):
    homes = [home["address"] for home in resolution["successors"]]
    return resolution["condition"], homes, resolution["shown"] and resolution["shown"]["page"]


def check_report(what, plan, link, with_plan):
    for query in ("&limit=1", ""):
        began = time.monotonic()
        with timed(f"report on {what}"):
            [item] = whole_list(f"/changes/{plan}/impact", query)
        assert time.monotonic() - began < 5
        assert item["id"] == link and item["without_plan"]["condition"] == "intact"
        assert summary(item["resolution"]) == with_plan


def merges_into_one_page(on):
    """The sections are recorded last, since each would slow down every approval."""
    pages = [f"p{n}" for n in range(PLANS)]
    publish(["ref"] + pages)
    link = cite("/p0")
    plans = [approved(on, action("merge", page=page, into="ref")) for page in pages]
    approved(on, action("publish", page="new", address="/p0"))
    record([step(SINCE, "add_section", section=f"s{n}-{k}", page=f"p{n}", anchor=f"s{n}-{k}")
            for n in range(PLANS) for k in range(10)])
    check_report("one of many merges into a page", plans[0], link, ("changed", ["/ref"], "new"))


def merges_that_rely_on_the_plan(on):
    """The plan publishes the page that the others merge into. All of their sections have one anchor."""
    pages = [f"q{n}" for n in range(PLANS)]
    publish(["index"] + pages)
    record([step(SINCE, "add_section", section=page, page=page, anchor="intro") for page in pages])
    link = cite("/index")
    plan = approved(on, action("retire", page="index"), action("publish", page="hub", address="/index"))
    for page in pages:
        approved(on, action("merge", page=page, into="hub"), action("remove_section", section=page))
    check_report("a plan that many rely on", plan, link, ("changed", [], "hub"))


def chain_of_addresses(on):
    """A late record makes each plan rely on the one that was approved after it."""
    record([step(SINCE, "publish", page=f"c{n}", address=f"/draft/c{n}") for n in range(PLANS)])
    plans = [approved(on, action("rename", page=f"c{n}", address=f"/c{n + 1}")) for n in range(PLANS)]
    record([step("2020-02-01", "rename", page=f"c{n}", address=f"/c{n}") for n in range(PLANS)])
    check_report("a chain of addresses", plans[MIDDLE], cite(f"/c{MIDDLE}"),
                 ("changed", [f"/c{MIDDLE + 1}"], f"c{MIDDLE - 1}"))


def chain_of_anchors(on):
    """The same, with a section that moves on to the next page."""
    def placed(day, kind, anchor):
        return [step(day, kind, section=f"d{n}", page=f"d{n}", anchor=anchor) for n in range(PLANS)]

    publish([f"d{n}" for n in range(PLANS + 1)])
    record(placed(SINCE, "add_section", "draft"))
    plans = [approved(on, action("move_section", section=f"d{n}", page=f"d{n + 1}", anchor="k"))
             for n in range(PLANS)]
    record(placed("2020-02-01", "move_section", "k"))
    check_report("a chain of anchors", plans[MIDDLE], cite(f"/d{MIDDLE}", "k"),
                 ("changed", [f"/d{MIDDLE + 1}"], f"d{MIDDLE}"))


with running(copies=1):
    merges_into_one_page("2040-01-01")
    merges_that_rely_on_the_plan("2041-01-01")
    chain_of_addresses("2042-01-01")
    chain_of_anchors("2043-01-01")
