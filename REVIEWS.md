# Reviews

## 2027-01-08, of c3cdf36
One bug, which takes a very large site. No wrong answer was found.

### What was tried
All of it went through the built program, on Postgres.
- 183 random histories, against a separate day-by-day model. They had corrections, withdrawals, plans that rely on each other, choices and unrecorded anchors. Every refusal, link, report, plan's report, map and file agreed. The clock wasn't moved, so every choice was made today.
- Odd addresses, anchors, dates, text and cursors.
- A stranger, a reader and a writer on the editors' and admins' routes, one `Idempotency-Key` sent 32 times by 16 callers, racing merges and sections, and a kill while busy, with retries after the restart.
- 1,000 plans on one day, 5,000 pages merged into one, 20,000 links to 30,000 sections, and sites of up to 200,000 pages.

### Bug: a very large site can't get its redirect file
**Input.** On an empty database, for each N from 0 to 129,999, in records of 1,000 steps: publish page pN at /docs/v1/reference/page-N on 2020-01-01, and rename it to /docs/v2/… on 2022-01-01 and to /docs/v3/… on 2023-01-01. Merge every tenth page into the next on 2024-01-01. Then `GET /redirects/file`.

**Right answer.** 200, with 273,000 lines. README.md says that the file gives all of the map's redirects, and sets no limit on a site's size. Its cure for a slow reply is a smaller `limit`, which the file doesn't take. Paging through /redirects does give 273,000 items.

**What it did.** All three tries failed after 30 s, with 500 "it failed" or 504 "the request took too long". While the site was growing to that size, on four cores, the file was fetched just after each load and again a minute later:

| Pages | Just after | A minute later |
|-|-|-|
| 20,000 | 5 s | 4 s |
| 40,000 | 10 s | 16 s |
| 60,000 | 21 s | 22 s |
| 80,000 | 500 | 24 s |
| 100,000 | 504 | 17 s |
| 130,000 | 500 | 504 |

Size isn't all that matters. Another site of 60,000 such pages, with no merges, took 5 s.

### For the owner to decide
Each was seen, and follows README.md or NOTES.md, but could hurt a user. Pages were published on 2020-01-01, and links cited on 2020-06-01.

1. **Recording a heading takes its anchor from older links.** With a renamed to /a2, /a#install is found at /a2#install. Add a section at install on a, dated today, and it's found at plain /a2. The ticket makes no such exception. This is the open question in NOTES.md.
2. **A link is intact at an anchor that's known to have left.** Add a section at /b#install in 2021, and move it to /c#setup in 2022. The link /b#install is unknown before the move. After it, it's intact and found at /b#install, so it's in no report. So is a link that was cited in 2023.
3. **A carried anchor is respelled, which can change what it opens.** `/pets/addPet` comes back as `%2Fpets%2FaddPet`, which a page that routes by its anchor may not know. `:~:text=read%2Donly%2C%20always` comes back as `:~:text=read-only,%20always`, where the - and the comma have become syntax. The ticket asks for a recorded link's form, but these are now the answers that people mend links from.
4. **The file can send a reader to the section that /resolve avoids.** Merge d into e, which has its own section at install. /d#install resolves to plain /e, but /d redirects to /e and a browser keeps the anchor. No item in the map warns of it. Nor does a plan's report list a link, already broken, that would lose its anchor in this way.
5. **The service can settle a split with no editor.** Split f into g and h without saying where its section s went, and retire h. /f#s is found at /g#s, and /f redirects to /g, though s may have gone with h.
6. **A split that's recorded late is hidden by a choice.** Choose j for a link, and then record that j was split into j and l in 2022. The link stays found at j, and isn't in /reports/ambiguous, though the editor never saw l.
7. **A writer can overrule an editor's choice by correcting their own record.** An editor chose g after a writer's split of e into f and g. The writer replaces that with a merge of e into f. The link is now found at f, while it shows the choice g, with nothing to say that this has lapsed.
8. **The file has `*` and `:` as they are.** Old addresses such as /docs/* and /u/:id become the lines `/docs/* /n12 301` and `/u/:id /n13 301`. A host that reads those as patterns would redirect pages that are in use.
9. **A large plan's report comes close to the 30 s deadline.** For a harmless plan over 1,000 pages, with 30 sections each and 20,000 links, one request took 28 s. With `limit=500` it took under 1 s.
