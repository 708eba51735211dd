#!/usr/bin/env python3
"""Runs two copies of the built server on one database, with a large site and the largest requests."""
import os
import time
from concurrent.futures import ThreadPoolExecutor
from datetime import date, timedelta
from urllib.parse import urlencode

from service import MAX_STEPS, call, cite, ok, record, running, step, timed, whole_list

PAGES = int(os.environ.get("PAGES", 2000))


def redirect_map(query=""):
    return whole_list("/redirects", query, after="")


def much_renamed_site():
    """5,000 pages have four sections each, and have each been renamed twice. Nothing else has moved."""
    pages = range(5000)
    with timed("record 5000 pages that are renamed twice"):
        record([step("2020-01-01", "publish", page=f"r{n}", address=f"/v1/r{n}") for n in pages])
        record([step("2020-01-01", "add_section", section=f"r{n}-{k}", page=f"r{n}", anchor=f"k{k}")
                for n in pages for k in range(4)])
        for version in (2, 3):
            record([step(f"202{version}-01-01", "rename", page=f"r{n}", address=f"/v{version}/r{n}")
                    for n in pages])

    moves = sorted((f"/v{version}/r{n}", f"/v3/r{n}") for version in (1, 2) for n in pages)
    with timed("list their redirects"):
        items = redirect_map()
    assert [(item["address"], item["targets"][0]["address"]) for item in items] == moves
    assert all(item["action"] == "redirect" and item["anchor"] is None for item in items)

    began = time.monotonic()
    with timed("fetch their file"):
        file = ok("GET", "/redirects/file")
    assert time.monotonic() - began < 10
    assert file.decode() == "".join(f"{old} {new} 301\n" for old, new in moves)


def large_site():
    """Every page has five sections. Each even page is renamed, and a stranger takes its address."""
    pages, evens = range(PAGES), range(0, PAGES, 2)
    with timed(f"record {PAGES} pages"):
        record([step("2020-01-01", "publish", page=f"p{n}", address=f"/p{n}") for n in pages])
        record([step("2020-01-01", "add_section", section=f"s{n}-{k}", page=f"p{n}", anchor=f"k{k}")
                for n in pages for k in range(5)])
        record([step("2021-01-01", "rename", page=f"p{n}", address=f"/moved/p{n}") for n in evens])
        record([step("2022-01-01", "publish", page=f"new{n}", address=f"/p{n}") for n in evens])

    with timed("record a link to each"), ThreadPoolExecutor(8) as pool:
        ids = list(pool.map(lambda n: cite(f"/p{n}", "k1", copy=n % 2), pages))

    with timed("report changed meanings"):
        changed = whole_list("/reports/changed-meaning")
    assert [link["id"] for link in changed] == sorted(ids[0::2])
    assert all(link["resolution"]["successors"][0]["address"] == "/moved" + link["address"]
               for link in changed)

    with timed("report broken links, of which there are none"):
        assert whole_list("/reports/broken") == []

    odds = range(1, PAGES, 2)[:MAX_STEPS]
    moves = [{"type": "rename", "page": f"p{n}", "address": f"/next/p{n}"} for n in odds]
    with timed("propose the largest plan, report on it and approve it"):
        on = str(date.today() + timedelta(days=30))
        plan = ok("POST", "/restructurings", {"on": on, "steps": moves})["id"]
        harmed = whole_list(f"/changes/{plan}/impact")
        ok("POST", f"/changes/{plan}/approve")
    assert [link["id"] for link in harmed] == sorted(ids[n] for n in odds)


def links_older_than_the_history():
    """Each link was cited before its page's history. Half of the pages have since been retired."""
    keys = [f"late{n}" for n in range(2 * MAX_STEPS)]
    record([step("2020-01-01", "publish", page=key, address=f"/{key}") for key in keys])
    record([step("2021-01-01", "retire", page=key) for key in keys[0::2]])

    with ThreadPoolExecutor(8) as pool:
        ids = list(pool.map(lambda key: cite(f"/{key}", on="2019-06-01"), keys))

    with timed("report broken and unknown links that are older than the history"):
        assert [link["id"] for link in whole_list("/reports/broken")] == sorted(ids[0::2])
        assert [link["id"] for link in whole_list("/reports/unknown")] == sorted(ids[1::2])

    on = str(date.today() + timedelta(days=30))
    ends = [{"type": "retire", "page": key} for key in keys[1::2]]
    plan = ok("POST", "/restructurings", {"on": on, "steps": ends})["id"]
    with timed("report on the largest plan that would break them"):
        assert [link["id"] for link in whole_list(f"/changes/{plan}/impact")] == sorted(ids[1::2])


def largest_record():
    steps = [step("2020-01-01", "publish", page=f"{n:0100}", address=f"/{n:0999}")
             for n in range(MAX_STEPS + 1)]
    assert call("POST", "/records", {"steps": steps})[0] == 400
    with timed("record and withdraw the longest names, and list a full page of such changes"):
        for _ in range(20):
            change = ok("POST", "/records", {"steps": steps[:MAX_STEPS]})["id"]
            ok("POST", f"/changes/{change}/withdraw")
        listed = ok("GET", "/changes?status=withdrawn")["items"]
    assert [len(change["steps"]) for change in listed] == [MAX_STEPS] * 20


def long_lineage():
    """One page is merged onward 900 times with 1,000 sections, and then split 100 ways."""
    days = [str(date(2010, 1, 1) + timedelta(days=n)) for n in range(902)]
    parts = [f"part{n}" for n in range(100)]
    with timed("record a long lineage"):
        record([step(days[0], "publish", page=key, address=f"/{key}")
                for key in [f"m{n}" for n in range(901)] + parts])
        record([step(days[0], "add_section", section=f"m{k}", page="m0", anchor=f"k{k}")
                for k in range(MAX_STEPS)])
        record([step(days[n + 1], "merge", page=f"m{n}", into=f"m{n + 1}") for n in range(900)])
        record([step(days[901], "split", page="m900", into=parts)])
    with timed("resolve through it"):
        found = ok("GET", f"/resolve?address=/m0&anchor=k7&cited_on={days[0]}")
    assert [home["page"] for home in found["successors"]] == sorted(parts)


def dwindling_parts():
    """A page with 1,000 sections is split 100 ways, and the parts are retired on different days."""
    parts = [f"shard{n}" for n in range(100)]
    with timed("retire a large split's parts one by one"):
        record([step("2010-01-01", "publish", page=key, address=f"/{key}") for key in ["whole"] + parts])
        record([step("2010-01-01", "add_section", section=f"whole{k}", page="whole", anchor=f"k{k}")
                for k in range(MAX_STEPS)])
        record([step("2011-01-01", "split", page="whole", into=parts)])
        record([step(str(date(2012, 1, 1) + timedelta(days=n)), "retire", page=parts[n])
                for n in range(99)])
    found = ok("GET", "/resolve?address=/whole&anchor=k7&cited_on=2010-01-01")
    assert found["successors"] == [{"page": "shard99", "address": "/shard99", "anchor": "k7"}]


def largest_answers():
    """500 links each have 298 successors with the longest names, which is too much for one reply."""
    parts, anchor = [f"wide{n:096}" for n in range(300)], "k" * 1000
    record([step("2010-01-01", "publish", page=key, address=f"/{key:x<999}") for key in parts] + [
        step("2010-01-01", "publish", page="wide", address="/wide"),
        step("2010-01-01", "add_section", section="wide", page="wide", anchor=anchor),
        step("2011-01-01", "split", page="wide", into=parts[:100]),
        step("2012-01-01", "split", page=parts[0], into=parts[100:200]),
        step("2012-01-01", "split", page=parts[1], into=parts[200:])])
    ids = [cite("/wide", anchor, on="2010-01-01") for _ in range(500)]
    with timed("report the largest answers, a few at a time"):
        assert [link["id"] for link in whole_list("/reports/ambiguous", "&limit=50")] == ids
    with timed("look past them for unknown links, and delete one that has a choice"):
        assert ok("GET", f"/reports/unknown?after={ids[0] - 1}")["items"] == []
        ok("PUT", f"/links/{ids[0]}/choice", {"page": parts[2]})
        ok("DELETE", f"/links/{ids[0]}")


def unrecorded_anchors():
    """These links go through the widest split, and into the end of the long lineage."""
    def carried(links):
        return [[home["anchor"] for home in link["resolution"]["successors"]] for link in links]

    longest = "u" * 1000
    ids = [cite("/wide", longest, on="2010-01-01") for _ in range(500)]
    with timed("carry the longest anchor to the largest answers, a few at a time"):
        links = whole_list("/reports/ambiguous", "&limit=50", after=ids[0] - 1)
    assert carried(links) == [[longest] * 298] * 500

    # The lineage's sections have the first half of these anchors.
    record([step("2010-01-01", "publish", page="aside", address="/aside"),
            step("2011-01-01", "merge", page="aside", into="m900")])
    anchors = [f"k{k}" for k in range(MAX_STEPS - 250, MAX_STEPS + 250)]
    ids = [cite("/aside", anchor, on="2010-01-01") for anchor in anchors]
    with timed("keep anchors off the sections of a long lineage"):
        links = whole_list("/links", after=ids[0] - 1)
    assert carried(links) == [[None] * 100] * 250 + [[anchor] * 100 for anchor in anchors[250:]]


def much_split_page():
    """A page gives up a new part on each of 1,000 days, and is then renamed."""
    parts = [f"issue{n}" for n in range(MAX_STEPS)]
    record([step("2010-01-01", "publish", page=key, address=f"/{key}") for key in ["news"] + parts])
    record([step(str(date(2011, 1, 1) + timedelta(days=n)), "split", page="news", into=["news", part])
            for n, part in enumerate(parts)])
    record([step("2020-01-01", "rename", page="news", address="/latest")])
    with timed("choose for a much-split page's old address"):
        assert [item["action"] for item in redirect_map("&address=/news")] == ["choose"]
        ok("PUT", "/redirects/choice", {"address": "/news", "page": "news"})
        assert [item["action"] for item in redirect_map("&address=/news")] == ["redirect"]


def tangled_map():
    """This runs last, on the site that the others have left."""
    with timed("list the map for the head of the long lineage"):
        items = redirect_map("&address=/m0")
    assert [(item["action"], len(item["targets"])) for item in items] == [("choose", 100)] * 1001

    place = {"address": "/" + f"wide{0:096}".ljust(999, "x"), "anchor": "k" * 1000}
    with timed("make and delete a choice for the longest place"):
        ok("PUT", "/redirects/choice", {**place, "page": f"wide{100:096}"})
        items = redirect_map(f"&address={place['address']}")
        ok("DELETE", f"/redirects/choice?{urlencode(place)}")
    assert [item["action"] for item in items] == ["choose", "redirect"]

    with timed("fetch the whole site's file for the last day there is"):
        lines = ok("GET", "/redirects/file?on=9999-12-31").decode().splitlines()
    assert {"/news /latest 301", "/whole /shard99 301", "/p1 /next/p1 301"} <= set(lines)
    assert len(lines) == 10_002 + min(PAGES // 2, MAX_STEPS)


def racing_copies():
    def claim(n):
        steps = [step("2020-01-01", "publish", page=f"racer{n}", address=f"/prize{n // 8}")]
        return call("POST", "/records", {"steps": steps}, copy=n % 2)[0]

    with timed("race for addresses"), ThreadPoolExecutor(8) as pool:
        statuses = list(pool.map(claim, range(80)))
    for at in range(0, 80, 8):
        assert sorted(statuses[at:at + 8]) == [201] + [409] * 7, statuses


with running(copies=2):
    much_renamed_site()
    racing_copies()
    large_site()
    links_older_than_the_history()
    largest_record()
    long_lineage()
    dwindling_parts()
    largest_answers()
    unrecorded_anchors()
    much_split_page()
    tangled_map()
