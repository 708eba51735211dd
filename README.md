# Where Old Links Should Lead

When a documentation site moves its pages often, an old link may lead nowhere, or to an unrelated page that has since taken its address. This HTTP service works out where such a link should lead. Given an address and the date that it was cited, it finds the page or section that was meant, and follows that through renames, merges and splits to its present home.

Writers record links and what has happened to the site, which needs no approval. Editors approve planned restructurings, and choose when a link has several possible successors. The service also reports the links that have silently changed meaning and those that a plan would break, and gives the site its redirect map. It keeps its data in Postgres.

## An example
Run these commands in one shell, from the top of this project. The first few build the server, start it in the background on a development database, and wait until it answers. The example needs that database to be empty, so delete data/ if an earlier try left it there.

    stet build
    export ADMIN_TOKEN=$(openssl rand -hex 16)
    kit/bin/with-database tmp/main > server.log 2>&1 &
    curl -s --retry 60 --retry-delay 1 --retry-connrefused 127.0.0.1:8080/healthz; echo

Record that the REST guide left /api in 2022, and that GraphQL took that address. Then ask where a link to /api#auth from 2021 should lead.

    api() { curl -s -H "Authorization: Bearer $ADMIN_TOKEN" "127.0.0.1:8080$1" ${2:+--json "$2"}; echo; }

    api /records '{"steps": [
      {"on": "2020-01-01", "type": "publish", "page": "rest", "address": "/api"},
      {"on": "2020-01-01", "type": "add_section", "section": "rest-auth", "page": "rest", "anchor": "auth"},
      {"on": "2022-05-01", "type": "rename", "page": "rest", "address": "/rest"},
      {"on": "2022-05-01", "type": "publish", "page": "graphql", "address": "/api"}]}'

    api '/resolve?address=/api&anchor=auth&cited_on=2021-03-15'

The answer says that the section is now at /rest#auth, and that the old link shows something else:

    {"outcome":"found","meant":{"page":"rest","section":"rest-auth"},
     "successors":[{"page":"rest","address":"/rest","anchor":"auth"}],
     "condition":"changed","shown":{"page":"graphql","section":null}}

Record two links. The first has changed meaning. A planned split would break the second, and leave the first with two successors.

    api /links '{"source": "a blog post", "address": "/api", "cited_on": "2021-03-15"}'
    api /links '{"source": "ticket 812", "address": "/rest", "anchor": "auth", "cited_on": "2023-01-09"}'
    api /reports/changed-meaning

    api /restructurings '{"on": "2040-01-01", "steps": [
      {"type": "publish", "page": "security", "address": "/security"},
      {"type": "split", "page": "rest", "into": ["rest", "security"]},
      {"type": "move_section", "section": "rest-auth", "page": "security", "anchor": "rest"}]}'
    api /changes/2/impact
    api /changes/2/approve '{}'

If the REST guide has moved again, /rest can be redirected. /api can't, since GraphQL has it.

    api /records '{"steps": [{"on": "2024-02-01", "type": "rename", "page": "rest", "address": "/guides/rest"}]}'
    api /redirects/file

The file has a line for each old address:

    /rest /guides/rest 301

This file can't redirect an anchor, because a browser doesn't send that to the server. Anchors' redirects are only in the list, which has /rest#auth going to /security#rest once the split is due:

    api '/redirects?on=2040-01-01'

When you're done, stop the server:

    kill $!

## Running it on your own database
The service needs Postgres 14 or later, with the btree_gist extension that comes with Postgres. It creates its own tables, and any number of copies can share them. Set ADMIN_TOKEN to a secret of at least 16 bytes, as above, and name the database:

    DATABASE_URL=postgres://user:password@localhost/links tmp/main

It listens on 127.0.0.1:8080, unless you set HOST and PORT.

If you're upgrading from a build that escapes the / in an anchor, stop its copies before you start this one. This build respells the saved anchors, which the old copies would then miss, and they can't be started on that database again.

## The API
Every route but /healthz needs a bearer token. The roles are reader, writer, editor and admin, and each may do all that those before it may. A write that's repeated with the same `Idempotency-Key` header is done once, except for a request for a token. There are no quotas or rate limits.

Every route but /healthz refuses a query name that it doesn't take, with 400 and an `error` that names it, and changes nothing. A route takes the names that are shown below, and a list also takes `after` and `limit`.

| Route | Role | What it does |
|-|-|-|
| `GET /resolve?address=&anchor=&cited_on=` | reader | Resolves a citation as of today. The anchor is optional |
| `GET /addresses?address=&page=` | reader | Lists which page has had which address, and when |
| `POST /records` `{steps, note?, replaces?}` | writer | Records steps dated up to today, all or none. `replaces` lists changes to withdraw at the same time |
| `POST /restructurings` `{on, steps, note?}` | writer | Proposes steps for one day after today |
| `GET /changes?status=&page=&section=`, `GET /changes/:id` | reader | Shows records and restructurings, or those that fit every filter. A status is recorded, proposed, approved or withdrawn |
| `GET /changes/:id/impact` | reader | Lists the links that a restructuring would break, each with the day that it breaks `on`, its `resolution` then, and what it would be `without_plan` |
| `POST /changes/:id/approve` | editor | Approves a restructuring, which then takes effect on its day |
| `POST /changes/:id/withdraw` | writer | Takes a change back. If it's approved, or someone else's, that takes an editor |
| `POST /links` `{source, address, anchor?, cited_on}`, `DELETE /links/:id` | writer | Records a link, or deletes anyone's. If it shows a choice, even a lapsed one, deleting it takes an editor |
| `GET /links`, `GET /links/:id` | reader | Shows links, each with its `resolution` |
| `PUT /links/:id/choice` `{page}`, `DELETE /links/:id/choice` | editor | Chooses one of a link's successors, or clears that choice |
| `GET /reports/changed-meaning` | reader | Lists links that still work, but whose condition is changed or partial |
| `GET /reports/broken`, `GET /reports/ambiguous` | reader | Lists links to an empty address, or those that wait for an editor's choice |
| `GET /reports/unknown` | reader | Lists links whose condition is unknown |
| `GET /redirects?on=&address=` | reader | Lists the redirect map, or one address's items. `on` is the map's day, which is today unless you give a later one. Approved plans that are due by then count |
| `GET /redirects/file?on=` | reader | Gives all of the map's redirects that have no anchor, as plain text |
| `PUT /redirects/choice` `{address, anchor?, page}`, `DELETE /redirects/choice?address=&anchor=` | editor | Chooses one of the targets of a place that would be `choose` today with no choice, or clears that choice |
| `POST /accounts` `{name, role}`, `POST /accounts/:id/token` | admin | Adds an account, or gives it a new token in place of its last. Account 1's token is ADMIN_TOKEN, which only a restart changes |

A list has `items`, and `next` if there may be more. Pass that as `after`, and go on until there's no `next`, even past an empty page. If a reply would be too large or too slow, pass a smaller `limit`. For links that's how many to examine, and for the redirect map how many addresses, up to 500. A refusal has an `error`, and often a `code`. Steps that disagree with the history get 409, with the day and the reason.

**Steps.** Writers choose a lasting key for each page and section, of a-z, 0-9, - and _. A change has up to 1,000 steps in up to 2 MiB, and a split up to 100 parts. A record can replace up to 100 changes. The history that a change touches has to fit in a request's 256 MiB, or it gets 500 and nothing is saved. Replacing 100 changes of the largest size doesn't fit.

| `type` | Fields | |
|-|-|-|
| `publish`, `rename` | `page`, `address` | Gives a new page its address, or an existing one another |
| `merge` | `page`, `into` | Ends the page. Its sections go with it |
| `split` | `page`, `into` (a list) | Ends the page, unless it's in the list |
| `retire` | `page` | Ends the page, with no successor |
| `add_section`, `move_section` | `section`, `page`, `anchor` | Places a new section, or an existing one |
| `remove_section` | `section` | Ends the section |

**Resolutions.** `meant` is what the address held when it was cited, `successors` is where that is now, and `shown` is what the address holds now.

| `outcome` | | `condition` | A reader who follows the link |
|-|-|-|-|
| `found` | It has one successor | `intact` | Finds what was meant |
| `ambiguous` | Several are possible | `partial` | Finds one of its several successors |
| `gone` | It was taken off the site | `changed` | Finds something else, or a page without the section |
| | | `broken` | Finds no page |
| `unknown` | No page had the address then | `unknown` | Finds a page, but nothing shows whether it has what was meant |

**How anchors are spelled.** Every answer gives an anchor with just the escapes that a URL needs, however it was written. So `/pets/addPet` and `%2Fpets%2FaddPet` are one anchor, which is given as the first, a ? isn't escaped either, and café is `caf%C3%A9`. No needless escape is kept, even where a browser would notice. The `%2D` in a text fragment such as `:~:text=read%2Donly` comes back as -, so that anchor may no longer find its text.

**Unrecorded anchors.** If no section had a link's anchor when it was cited, the link is followed and judged as one to its whole page, and its successors keep that anchor. So once /a is renamed to /a2, /a#install is found at /a2#install. The service can't tell whether an unrecorded heading still exists, or which part of a split has it. But if a recorded section has ever had that anchor on the page that the link shows, the link is unknown where it would have been intact.

A successor with no anchor means the whole page. That's what such a link gets on a page where a recorded section now has its anchor, since nothing shows that this section is what was cited. If it is, date its `add_section` from when the heading was first there.

**Choices.** An editor's choice narrows a link's successors to the chosen page, or to wherever that has since gone. It lapses if a correction shows that the page had never been a successor by the day of the choice, or if the link's section has been placed again since the page had it. A lapsed choice is ignored, though the link still shows it.

**The redirect map.** A place is an address that a page has had, or an address and anchor that a section has had. It has a link for each day on which it was in use, up to the map's day. Recorded links play no part. A place is listed if one of its links isn't intact, with its `address`, `anchor`, `targets`, `choice` and the first `action` that fits.

| `action` | When | `targets` |
|-|-|-|
| `in_use` | It has a page or, with an anchor, a section on the map's day | Its links' successors, except itself |
| `gone` | All its links are gone | None |
| `redirect` | All are found at the same successor | That successor |
| `choose` | Some successors are shared by all its links | Only those |
| `conflict` | Otherwise | All its links' successors |

A browser keeps its anchor across a redirect. So an anchor's `redirect` is left out if the anchor is unchanged and its address redirects to the same page, and its `gone` is left out if its address is `gone`. Items and targets are in byte order of address and then anchor, with no anchor first. With a choice, each of a place's links resolves as a recorded link with that choice would. It binds only that place, and not its address's anchors, /resolve or a recorded link.

## Limits
- The redirect file has no `limit`, so a very large or tangled history can get 500 or 504 after 30 s. The file took about 4 s for 20,000 pages that were each renamed twice. It failed for 130,000, where paging through /redirects still worked. For a chain of 5,000 merges, it failed for the first minute after they were recorded, and then took 3 to 6 s.
- The file leaves `*` and `:` as they are, and some hosts read those as patterns. It also drops trailing slashes, so a move from /old/ to /guide/ is written `/old /guide 301`.
- Time goes in whole days, in UTC, and a step holds for all of its day. So a link that's cited on the day of a move means what the address held after the move, even if the link was recorded first.
- Two approved plans of one day that each put the same section at a link's unrecorded anchor can leave that link out of both of their reports.
- A request for a token ignores `Idempotency-Key`. A repeat gets a new token, and the earlier one stops working.
- No route lists the accounts, and those that an admin added go on working after that admin's token is replaced.

## What's proved and what's tested
`stet prove` checks the proofs, which hold for every input, and `stet test --scripts` runs the tests. The proofs go by what writers have recorded. So if a split ends a page and doesn't say where a section went, the section counts as being on every part, though a reader may find it on only one. And an intact link's unrecorded heading may no longer exist.

### Proved
**Where a link leads.** For any steps that the service accepts, the timeline that's built from them has exactly their addresses, merges, splits, retirements and section moves. These follow from that:
- No address has two pages on one day, and no anchor on a page has two sections.
- A link means the page and the section that were at its address and anchor on the day that it was cited.
- An answer lists exactly the pages that the meant content could have passed to, each once and at today's address, and is ambiguous just when there are several. A successor's anchor never opens a recorded section other than the one that was meant.
- A link to a section that has moved is found at just the page and anchor of its latest move. If that page has since ended, the section keeps its anchor on the page's successors.
- An editor's choice narrows the successors to the chosen page, or to wherever that has since gone, unless the choice has lapsed. No choice can send a link to a page that isn't one of its successors.
- A link to an unrecorded anchor has the same outcome and successor pages as it would with no anchor. Each successor has the anchor that was cited, unless a recorded section has that anchor there, and then it has none. A link with no anchor is never given one.
- Steps that are dated after today don't change a link's resolution.

**What a reader finds.** A link's condition goes by the page that its address shows:
- It's broken just when there's no such page, whenever it was cited.
- It's intact just when that page is its only successor, with the section that it meant. If it meant none, no section may have had its anchor on that page, on any day so far.
- It's partial just when that page is one of several successors, with the section that it meant, if any.
- It's unknown just when it shows a page but meant nothing, or it meant a whole page and shows its only successor, where a section has or has had its anchor.
- It's changed if it shows anything else.

**What counts as harm by a plan.** Given the timelines with and without a plan, and the days to compare them on, a link is reported just when it's harmed on one of those days, and `on` is the first of them. It's harmed in just these cases:
- It would stop being intact, become broken or changed, go from found to ambiguous, or become gone. So it's harmed if its address would have a page without the plan and none with it, whenever it was cited.
- It would show something different, and its condition is unknown with or without the plan.
- On the plan's own day, it isn't intact with the plan, though it was the day before, and it would resolve differently without the plan.

**The redirect map.** Given a timeline, some addresses and their choices, each item has just the action and the targets in the table above. That goes by its place's links of every day, though the code resolves only a few of them.
- A redirect leads to a successor of every one of its place's links, with the section that was meant. It's each link's only successor, or the only one that the place's choice leaves. This doesn't cover a link to an unrecorded anchor. A browser keeps that anchor across its address's redirect, and it may open another section there.
- A place that's listed is `in_use` just when it's in use, and every target is in use.
- Every place at those addresses with a link that isn't intact has an item, or its address's item gives the same result. No other place has one.

**When steps take effect.** On every route, steps are put in force only if they're dated today or earlier, or if they're those of a proposal that the same transaction has read, found to be ahead of its day, and marked as approved. Proposing puts nothing in force, and dates every step for the plan's day. These proofs see which functions are called, and not what their SQL does.

### Checked by Postgres on every write
Postgres refuses a second page at an address, an approved plan with no approver, and a change that has steps in force without being recorded or approved, or the other way round.

### Only tested
- Valid steps are accepted, and a successor always has an address. The proofs don't rule out a refusal or a panic.
- Each address and anchor has one spelling, so /a and /a/ can't belong to different pages. That includes which bytes an anchor has escaped, and the anchors that an earlier build saved.
- Each route refuses a query name that it doesn't take, and then changes nothing.
- Steps and choices are saved, and a request loads all of the history that it needs. The proofs about links and the map see only what was loaded, so they all rely on this.
- Each route needs its role, and only an editor approves a plan or makes, changes or erases a choice. When a choice is made, it has to be one of a link's several successors, or of a place's `choose` targets.
- Each route goes by today's date in UTC, and a withdrawal undoes a change.
- Each link that isn't intact is in exactly one of the reports changed-meaning, broken and unknown.
- A plan's report examines the right links, and compares the right timelines on the right days, so it finds every harmed link. A link that goes from intact to changed, partial or broken on a day is in the report of at least one of that day's approved plans.
- The redirect map is given the right addresses and choices, and ignores plans that aren't due. Its items are in order, none comes twice, and an anchor's is left out whenever its address's gives the same result. The file has the right lines.
- Lists keep to their filters and limits.

The tests compare random histories and choices with a plain day-by-day model, both in memory and through the whole server. There the days go by, while plans are approved, left waiting, come due and are withdrawn. test/large_site.py races two copies of the built program, and sends them a large site and the largest requests. test/busy_day.py times a plan's report on days with 600 plans that rely on each other.

## The source
| Files in src/ | What they cover |
|-|-|
| names, steps | What writers send |
| register, lineage, site | The timeline, and the checks that steps agree |
| follow, condition, resolve, impact | What a link meant, where that went, and what a plan would do to it |
| reliance | Which of a day's plans rely on another |
| places, redirect_map | Where all of a place's links lead, and what a web server can do about it |
| history, database | Storing the steps, and loading the part that a request needs |
| changes, links, lookup, reports, plan_report, redirects, place_choices, accounts | The routes' handlers |
| listing | Paging through the links for a report |
| access, routes, refusals | Who may call a route, with which query names, which refusal comes first, and how it's worded |
| effects, site_specs | What the claims mean by a step, and by a timeline that's built from steps |
| place_specs, map_specs | What they mean by a place's links, and by a map that's right |
| guarantees, timing | Proofs of the rules, from the steps to an answer |
| citing_days, map_guarantees | Proofs that links of different days lead the same way, and of the map's rules |
