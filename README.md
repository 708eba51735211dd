# Where Old Links Should Lead

An HTTP service on Postgres that resolves a documentation link by the date that it was cited. It works out which page or section the link meant, and follows that through renames, merges, splits and reused addresses. It also reports the links that have silently changed meaning, and those that a planned move would break, and gives the site its redirect map.

## Running it
It needs Postgres 14 or later, with the btree_gist extension that comes with Postgres. It creates its own tables, and any number of copies can share them.

    stet build
    export ADMIN_TOKEN=$(openssl rand -hex 16)
    DATABASE_URL=postgres://user:password@localhost/links tmp/main

It listens on 127.0.0.1:8080, unless you set HOST and PORT. To try it on a development database, start it with `kit/bin/with-database tmp/main`.

If your running copies still escape the / in an anchor, stop them before you start this build. It respells the saved anchors, which they would then miss, and they can't be started on that database again.

## An example
The REST guide left /api in 2022, and GraphQL took that address.

    api() { curl -s -H "Authorization: Bearer $ADMIN_TOKEN" "127.0.0.1:8080$1" ${2:+--json "$2"}; echo; }

    api /records '{"steps": [
      {"on": "2020-01-01", "type": "publish", "page": "rest", "address": "/api"},
      {"on": "2020-01-01", "type": "add_section", "section": "rest-auth", "page": "rest", "anchor": "auth"},
      {"on": "2022-05-01", "type": "rename", "page": "rest", "address": "/rest"},
      {"on": "2022-05-01", "type": "publish", "page": "graphql", "address": "/api"}]}'

    api '/resolve?address=/api&anchor=auth&cited_on=2021-03-15'

The answer is:

    {"outcome":"found","meant":{"page":"rest","section":"rest-auth"},
     "successors":[{"page":"rest","address":"/rest","anchor":"auth"}],
     "condition":"changed","shown":{"page":"graphql","section":null}}

Record two links. The first has changed meaning. A planned split would break the second, and leave the first with two successors.

    api /links '{"source": "a blog post", "address": "/api", "cited_on": "2021-03-15"}'
    api /links '{"source": "ticket 812", "address": "/rest", "anchor": "auth", "cited_on": "2023-01-09"}'
    api /reports/changed-meaning

    api /restructurings '{"on": "2040-01-01", "steps": [
      {"type": "publish", "page": "security", "address": "/security"},
      {"type": "split", "page": "rest", "into": ["rest", "security"]},
      {"type": "move_section", "section": "rest-auth", "page": "security", "anchor": "rest"}]}'
    api /changes/2/impact
    api /changes/2/approve '{}'

If the REST guide has moved again, /rest can be redirected. /api can't, since GraphQL has it.

    api /records '{"steps": [{"on": "2024-02-01", "type": "rename", "page": "rest", "address": "/guides/rest"}]}'
    api /redirects/file

The file has a line for each old address:

    /rest /guides/rest 301

This file can't redirect an anchor, because a browser doesn't send that to the server. Anchors' redirects are only in the list, which has /rest#auth going to /security#rest once the split is due:

    api '/redirects?on=2040-01-01'

## The API
Every route but /healthz needs a bearer token. The roles are reader, writer, editor and admin, and each may do all that those before it may. A write that's repeated with the same `Idempotency-Key` header is done once. There are no quotas or rate limits.

Every route but /healthz refuses a query name that it doesn't take, with 400 and an `error` that names it, and changes nothing. A route takes the names that are shown below, and a list also takes `after` and `limit`.

| Route | Role | What it does |
|-|-|-|
| `GET /resolve?address=&anchor=&cited_on=` | reader | Resolves a citation as of today. The anchor is optional |
| `GET /addresses?address=&page=` | reader | Lists which page has had which address, and when |
| `POST /records` `{steps, note?, replaces?}` | writer | Records steps dated up to today, all or none. `replaces` lists changes to withdraw at the same time |
| `POST /restructurings` `{on, steps, note?}` | writer | Proposes steps for one day after today |
| `GET /changes?status=&page=&section=`, `GET /changes/:id` | reader | Shows records and restructurings, or those that fit every filter. A status is recorded, proposed, approved or withdrawn |
| `GET /changes/:id/impact` | reader | Lists the links that a restructuring would break, each with the day that it breaks `on`, its `resolution` then, and what it would be `without_plan` |
| `POST /changes/:id/approve` | editor | Approves a restructuring, which then takes effect on its day |
| `POST /changes/:id/withdraw` | writer | Takes a change back. If it's approved, or someone else's, that takes an editor |
| `POST /links` `{source, address, anchor?, cited_on}`, `DELETE /links/:id` | writer | Records a link, or deletes anyone's. If it shows a choice, even a lapsed one, deleting it takes an editor |
| `GET /links`, `GET /links/:id` | reader | Shows links, each with its `resolution` |
| `PUT /links/:id/choice` `{page}`, `DELETE /links/:id/choice` | editor | Chooses one of a link's successors, or clears that choice |
| `GET /reports/changed-meaning` | reader | Lists links that still work, but whose condition is changed or partial |
| `GET /reports/broken`, `GET /reports/ambiguous` | reader | Lists links to an empty address, or those that wait for an editor's choice |
| `GET /reports/unknown` | reader | Lists links whose condition is unknown |
| `GET /redirects?on=&address=` | reader | Lists the redirect map, or one address's items. `on` is the map's day, which is today unless you give a later one. Approved plans that are due by then count |
| `GET /redirects/file?on=` | reader | Gives all of the map's redirects that have no anchor, as plain text |
| `PUT /redirects/choice` `{address, anchor?, page}`, `DELETE /redirects/choice?address=&anchor=` | editor | Chooses one of the targets of a place that would be `choose` today with no choice, or clears that choice |
| `POST /accounts` `{name, role}`, `POST /accounts/:id/token` | admin | Adds an account, or gives it a new token in place of its last. Account 1's token is ADMIN_TOKEN, which only a restart changes |

A list has `items`, and `next` if there may be more. Pass that as `after`, and go on until there's no `next`, even past an empty page. If a reply would be too large or too slow, pass a smaller `limit`. For links that's how many to examine, and for the redirect map how many addresses, up to 500. A refusal has an `error`, and often a `code`. Steps that disagree with the history get 409, with the day and the reason.

**Steps.** Writers choose a lasting key for each page and section, of a-z, 0-9, - and _. A change has up to 1,000 steps in up to 2 MiB, and a split up to 100 parts. A record can replace up to 100 changes. The history that a change touches has to fit in a request's 256 MiB, or it gets 500 and nothing is saved. Replacing 100 changes of the largest size doesn't fit.

| `type` | Fields | |
|-|-|-|
| `publish`, `rename` | `page`, `address` | Gives a new page its address, or an existing one another |
| `merge` | `page`, `into` | Ends the page. Its sections go with it |
| `split` | `page`, `into` (a list) | Ends the page, unless it's in the list |
| `retire` | `page` | Ends the page, with no successor |
| `add_section`, `move_section` | `section`, `page`, `anchor` | Places a new section, or an existing one |
| `remove_section` | `section` | Ends the section |

**Resolutions.** `meant` is what the address held when it was cited, `successors` is where that is now, and `shown` is what the address holds now.

| `outcome` | | `condition` | A reader who follows the link |
|-|-|-|-|
| `found` | It has one successor | `intact` | Finds what was meant |
| `ambiguous` | Several are possible | `partial` | Finds one of its several successors |
| `gone` | It was taken off the site | `changed` | Finds something else, or a page without the section |
| | | `broken` | Finds no page |
| `unknown` | No page had the address then | `unknown` | Finds a page, but nothing shows whether it has what was meant |

**How anchors are spelled.** Every answer gives an anchor with just the escapes that a URL needs, however it was written. So `/pets/addPet` and `%2Fpets%2FaddPet` are one anchor, which is given as the first, a ? isn't escaped either, and café is `caf%C3%A9`. No needless escape is kept, even where a browser would notice. The `%2D` in a text fragment such as `:~:text=read%2Donly` comes back as -, so that anchor may no longer find its text.

**Unrecorded anchors.** If no section had a link's anchor when it was cited, the link is followed and judged as one to its whole page, and its successors keep that anchor. So once /a is renamed to /a2, /a#install is found at /a2#install. The service can't tell whether an unrecorded heading still exists, or which part of a split has it. But if a recorded section has ever had that anchor on the page that the link shows, the link is unknown where it would have been intact.

A successor with no anchor means the whole page. That's what such a link gets on a page where a recorded section now has its anchor, since nothing shows that this section is what was cited.

**The redirect map.** A place is an address that a page has had, or an address and anchor that a section has had. It has a link for each day on which it was in use, up to the map's day. Recorded links play no part. A place is listed if one of its links isn't intact, with its `address`, `anchor`, `targets`, `choice` and the first `action` that fits.

| `action` | When | `targets` |
|-|-|-|
| `in_use` | It has a page or, with an anchor, a section on the map's day | Its links' successors, except itself |
| `gone` | All its links are gone | None |
| `redirect` | All are found at the same successor | That successor |
| `choose` | Some successors are shared by all its links | Only those |
| `conflict` | Otherwise | All its links' successors |

A browser keeps its anchor across a redirect. So an anchor's `redirect` is left out if the anchor is unchanged and its address redirects to the same page, and its `gone` is left out if its address is `gone`. Items and targets are in byte order of address and then anchor, with no anchor first. With a choice, each of a place's links resolves as a recorded link with that choice would. It binds only that place, and not its address's anchors, /resolve or a recorded link.

## What's proved and what's tested
The numbers are those of the rules in NOTES.md. The proofs go by what writers have recorded. So if a split ends a page and doesn't say where a section went, the section counts as being on every part, though a reader may find it on only one. And an intact link's unrecorded heading may no longer exist.

**Proved, for any steps that the service accepts.** The timeline that's built from them has exactly their addresses, merges, splits, retirements and section moves. From that:
1. No address has two pages on one day, and no anchor on a page has two sections.
2. A link means the page and the section that were at its address and anchor on the day that it was cited. Each successor is listed at today's address, and no choice can send a link to a stranger. A successor's anchor never opens a recorded section other than the one that was meant.
3. A link to a section that has moved is found at just the page and anchor of its latest move. If that page has since ended, the section keeps the anchor, and rule 4 gives its pages.
4. An answer lists exactly the pages that the meant content could have passed to, each once, and is ambiguous just when there are several. An editor's choice narrows them to the chosen page, or to wherever that has since gone, unless the choice has lapsed as NOTES.md describes.
5. Steps that are dated after today don't change a link's resolution.
6. A link's condition goes by the page that its address shows:
   - It's intact just when that's its only successor, with the section that it meant. If it meant none, no section may have had its anchor on that page, on any day so far.
   - It's partial just when that's one of several successors, with the section that it meant, if any.
   - It's unknown just when it meant nothing, or it meant a whole page and shows its only successor, where a section has or has had its anchor.
   - It's changed if it shows anything else.
7. A link is broken just when no page has its address, whenever it was cited.
8. A plan harms a link just when the link would stop being intact, become broken or changed, go from found to ambiguous, or become gone. It also harms one that would show something different, if its condition is unknown with or without the plan. On the first day that a report compares, it harms one that was intact on the eve, isn't with the plan, and would resolve differently without it. Of the days that a report compares, `on` is the first with harm. So a plan harms a link on any day when its address would have a page without the plan and none with it, whenever it was cited.

And for a link to an unrecorded anchor (rule 13):

- It has the same outcome and successor pages as it would with no anchor. It has the same condition too, except that it's unknown and not intact if a section has had its anchor on the page that it shows.
- Each successor has the anchor that was cited, as the service spells it. The only exception is a successor where a recorded section has that anchor, which gets none. A link with no anchor is never given one.

So such a link is never intact on a page where a recorded section has had its anchor, or may have after a split.

**Proved, for the redirect map** of a given timeline, addresses and choices. Each item has just the action and the targets in the table above, going by its place's links of every day, though the code resolves only a few of them.

10. A redirect leads to a successor of every one of its place's links, with the section that was meant. It's each link's only successor, or the only one that the place's choice leaves. This doesn't cover a link to an unrecorded anchor. A browser keeps that anchor across its address's redirect, and it may open another section there.
11. A place that's listed is `in_use` just when it's in use, and every target is in use.
12. Every place at those addresses with a link that isn't intact has an item, or its address's item gives the same result. No other place has one.

**Proved, for every route (rule 5).** Steps are put in force only if they're dated today or earlier, or if they're those of a proposal that the same transaction has read, found to be ahead of its day, and marked as approved. Proposing puts nothing in force, and dates every step for the plan's day. These proofs see which functions are called, and not what their SQL does.

**Checked by Postgres on every write.** It refuses a second page at an address, an approved plan with no approver, and a change that has steps in force without being recorded or approved, or the other way round.

**Only tested:**
- That valid steps are accepted, and that a successor always has an address. The proofs don't rule out a refusal or a panic.
- That each address and anchor is given one spelling, so that /a and /a/ can't belong to different pages. That includes which bytes an anchor has escaped, and the anchors that an earlier build saved.
- That each route refuses a query name that it doesn't take, and then changes nothing (rule 14).
- Saving steps and choices, and loading the part of the history that a request needs. The proofs about links and the map see only that part, so they all rely on this.
- Roles, including that only an editor approves a plan or makes, changes or erases a choice (rule 9), and that a choice has to be one of a link's several successors, or of a place's `choose` targets, when it's made.
- That each route goes by today's date in UTC, and that a withdrawal undoes a change.
- Which links a report examines and lists, which steps a plan is compared with, on which days, and which day is its eve. So it's only tested that each link that isn't intact is in exactly one of changed-meaning, broken and unknown (rule 7), that a plan's report finds every harmed link, and that a link that breaks on a day is in the report of at least one of its approved plans (rule 8).
- Which addresses and choices a redirect map is given, that it ignores plans that aren't due, its order, that nothing in it comes twice, that an anchor is left out whenever its address gives the same result, and the file's lines.
- The filters and limits on lists.

Random histories and choices are compared with a plain day-by-day model, both in memory and through the whole server. There the days go by, while plans are approved, left waiting, come due and are withdrawn. test/large_site.py races two copies of the built program, and sends them a large site and the largest requests. test/busy_day.py times a plan's report on days with 600 plans that rely on each other.

## The source
| Files in src/ | |
|-|-|
| names, steps | What writers send |
| register, lineage, site | The timeline, and the checks that steps agree |
| follow, condition, resolve, impact | What a link meant, where that went, and what a plan would do to it |
| reliance | Which of a day's plans rely on another |
| places, redirect_map | Where all of a place's links lead, and what a web server can do about it |
| history, database | Storing the steps, and loading the part that a request needs |
| changes, links, lookup, reports, redirects, place_choices, accounts | The routes |
| access, routes, refusals | Who may call a route, with which query names, and how a refusal is worded |
| effects, site_specs | What the claims mean by a step, and by a timeline that's built from steps |
| place_specs, map_specs | What they mean by a place's links, and by a map that's right |
| guarantees, timing | Proofs of the rules, from the steps to an answer |
| citing_days, map_guarantees | Proofs that links of different days lead the same way, and of the map's rules |
