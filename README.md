# Where Old Links Should Lead

An HTTP service on Postgres that resolves a documentation link by the date that it was cited. It works out which page or section the link meant, and follows that through renames, merges, splits and reused addresses. It also reports the links that have silently changed meaning, and those that a planned move would break.

## Running it
It needs Postgres 14 or later, with the btree_gist extension that comes with Postgres. It creates its own tables, and any number of copies can share them.

    stet build
    export ADMIN_TOKEN=$(openssl rand -hex 16)
    DATABASE_URL=postgres://user:password@localhost/links tmp/main

It listens on 127.0.0.1:8080, unless you set HOST and PORT. To try it on a development database, start it with `kit/bin/with-database tmp/main`.

## An example
The REST guide left /api in 2022, and GraphQL took that address.

    api() { curl -s -H "Authorization: Bearer $ADMIN_TOKEN" "127.0.0.1:8080$1" ${2:+--json "$2"}; echo; }

    api /records '{"steps": [
      {"on": "2020-01-01", "type": "publish", "page": "rest", "address": "/api"},
      {"on": "2020-01-01", "type": "add_section", "section": "rest-auth", "page": "rest", "anchor": "auth"},
      {"on": "2022-05-01", "type": "rename", "page": "rest", "address": "/rest"},
      {"on": "2022-05-01", "type": "publish", "page": "graphql", "address": "/api"}]}'

    api '/resolve?address=/api&anchor=auth&cited_on=2021-03-15'

The answer is:

    {"outcome":"found","meant":{"page":"rest","section":"rest-auth"},
     "successors":[{"page":"rest","address":"/rest","anchor":"auth"}],
     "condition":"changed","shown":{"page":"graphql","section":null}}

Record two links. The first has changed meaning. A planned split would break the second, and leave the first with two successors.

    api /links '{"source": "a blog post", "address": "/api", "cited_on": "2021-03-15"}'
    api /links '{"source": "ticket 812", "address": "/rest", "anchor": "auth", "cited_on": "2023-01-09"}'
    api /reports/changed-meaning

    api /restructurings '{"on": "2040-01-01", "steps": [
      {"type": "publish", "page": "security", "address": "/security"},
      {"type": "split", "page": "rest", "into": ["rest", "security"]},
      {"type": "move_section", "section": "rest-auth", "page": "security", "anchor": "rest"}]}'
    api /changes/2/impact
    api /changes/2/approve '{}'

## The API
Every route but /healthz needs a bearer token. The roles are reader, writer, editor and admin, and each may do all that those before it may. A write that's repeated with the same `Idempotency-Key` header is done once.

| Route | Role | What it does |
|-|-|-|
| `GET /resolve?address=&anchor=&cited_on=` | reader | Resolves a citation as of today. The anchor is optional |
| `GET /addresses?address=&page=` | reader | Lists which page has had which address, and when |
| `POST /records` `{steps, note?, replaces?}` | writer | Records steps dated up to today, all or none. `replaces` lists changes to withdraw at the same time |
| `POST /restructurings` `{on, steps, note?}` | writer | Proposes steps for one day after today |
| `GET /changes?status=&page=&section=`, `GET /changes/:id` | reader | Shows records and restructurings. A status is recorded, proposed, approved or withdrawn |
| `GET /changes/:id/impact` | reader | Lists the links that a restructuring would break, each with its `resolution` on that day, and what it would be `without_plan` |
| `POST /changes/:id/approve` | editor | Approves a restructuring, which then takes effect on its day |
| `POST /changes/:id/withdraw` | writer | Takes a change back. If it's approved, or someone else's, that takes an editor |
| `POST /links` `{source, address, anchor?, cited_on}`, `DELETE /links/:id` | writer | Records or deletes a link |
| `GET /links`, `GET /links/:id` | reader | Shows links, each with its `resolution` |
| `PUT /links/:id/choice` `{page}`, `DELETE /links/:id/choice` | editor | Chooses one of a link's successors, or clears that choice |
| `GET /reports/changed-meaning` | reader | Lists links that still work, but whose condition is changed or partial |
| `GET /reports/broken`, `GET /reports/ambiguous` | reader | Lists links to an empty address, or those that wait for an editor's choice |
| `POST /accounts` `{name, role}`, `POST /accounts/:id/token` | admin | Adds an account, or gives it a new token in place of its last |

A list has `items`, and `next` if there may be more. Pass that as `after`, and go on until there's no `next`, even past an empty page. A refusal has an `error`, and often a `code`. Steps that disagree with the history get 409, with the day and the reason.

**Steps.** Writers choose a lasting key for each page and section, of a-z, 0-9, - and _. A change has up to 1,000 steps in up to 2 MiB, and a split up to 100 parts.

| `type` | Fields | |
|-|-|-|
| `publish`, `rename` | `page`, `address` | Gives a new page its address, or an existing one another |
| `merge` | `page`, `into` | Ends the page. Its sections go with it |
| `split` | `page`, `into` (a list) | Ends the page, unless it's in the list |
| `retire` | `page` | Ends the page, with no successor |
| `add_section`, `move_section` | `section`, `page`, `anchor` | Places a new section, or an existing one |
| `remove_section` | `section` | Ends the section |

**Resolutions.** `meant` is what the address held when it was cited, `successors` is where that is now, and `shown` is what the address holds now.

| `outcome` | | `condition` | A reader who follows the link |
|-|-|-|-|
| `found` | It has one successor | `intact` | Finds what was meant |
| `ambiguous` | Several are possible | `partial` | Finds one of its several successors |
| `gone` | It was taken off the site | `changed` | Finds something else, or a page without the section |
| | | `broken` | Finds no page |
| `unknown` | No page had the address then | `unknown` | Can't be judged |

## What's proved and what's tested
The proofs are about a site's timeline in memory. Loading that from the database, and building it from the steps, are only tested. Given the timeline, it's proved that:
- No address has two pages on one day, and no anchor on a page has two sections.
- A link means the page and the section that held its address and anchor on the day that it was cited.
- The pages in an answer are exactly those that following the meant content one day at a time would reach, each listed once, and the answer is ambiguous just when there are several. An editor's choice can only leave some out. Which ones it leaves, and looking up each page's address, are only tested.
- A section that has been moved since it was cited is found at just the page and anchor where it was last put, if that page has no ending on record. Otherwise the line above covers its pages, and its anchor is only tested.
- A link is intact just when its address shows its only successor, with the same section if it meant one.
- A link that a plan would stop being intact counts as harmed, and one whose resolution it doesn't alter doesn't. Finding the links to examine is only tested.

Postgres also refuses a second page at an address by itself, with an exclusion constraint.

Everything else is tested, including roles, approval and its timing, and the reports. Random histories are compared with a plain day-by-day model, both in memory and through the whole server. test/large_site.py races two copies of the built program, and sends them a large site and the largest requests.

## The source
| Files in src/ | |
|-|-|
| names, steps | What writers send |
| register, lineage, site | The timeline, and the checks that steps agree |
| follow, condition, resolve, impact | What a link meant, where that went, and what a plan would do to it |
| history, database | Storing the steps, and loading the part that a request needs |
| changes, links, lookup, reports, accounts | The routes |
