# Reviews
These say what each review found at the time. Since then, the busy day's report has been fixed, and so have findings 2, 10 and 12, and the / of finding 3. Finding 1 was settled as right.

## 2027-01-08, of c3cdf36
One bug, which takes a very large site. No wrong answer was found.

### What was tried
All of it went through the built program, on Postgres.
- 183 random histories, against a separate day-by-day model. They had corrections, withdrawals, plans that rely on each other, choices and unrecorded anchors. Every refusal, link, report, plan's report, map and file agreed. The clock wasn't moved, so every choice was made today.
- Odd addresses, anchors, dates, text and cursors.
- A stranger, a reader and a writer on the editors' and admins' routes, one `Idempotency-Key` sent 32 times by 16 callers, racing merges and sections, and a kill while busy, with retries after the restart.
- 1,000 plans on one day, 5,000 pages merged into one, 20,000 links to 30,000 sections, and sites of up to 200,000 pages.

### Bug: a very large site can't get its redirect file
**Input.** On an empty database, for each N from 0 to 129,999, in records of 1,000 steps: publish page pN at /docs/v1/reference/page-N on 2020-01-01, and rename it to /docs/v2/… on 2022-01-01 and to /docs/v3/… on 2023-01-01. Merge every tenth page into the next on 2024-01-01. Then `GET /redirects/file`.

**Right answer.** 200, with 273,000 lines. README.md says that the file gives all of the map's redirects, and sets no limit on a site's size. Its cure for a slow reply is a smaller `limit`, which the file doesn't take. Paging through /redirects does give 273,000 items.

**What it did.** All three tries failed after 30 s, with 500 "it failed" or 504 "the request took too long". While the site was growing to that size, on four cores, the file was fetched just after each load and again a minute later:

| Pages | Just after | A minute later |
|-|-|-|
| 20,000 | 5 s | 4 s |
| 40,000 | 10 s | 16 s |
| 60,000 | 21 s | 22 s |
| 80,000 | 500 | 24 s |
| 100,000 | 504 | 17 s |
| 130,000 | 500 | 504 |

Size isn't all that matters. Another site of 60,000 such pages, with no merges, took 5 s.

### For the owner to decide
Each was seen, and follows README.md or NOTES.md, but could hurt a user. Pages were published on 2020-01-01, and links cited on 2020-06-01.

1. **Recording a heading takes its anchor from older links.** With a renamed to /a2, /a#install is found at /a2#install. Add a section at install on a, dated today, and it's found at plain /a2. The ticket makes no such exception. This is the open question in NOTES.md.
2. **A link is intact at an anchor that's known to have left.** Add a section at /b#install in 2021, and move it to /c#setup in 2022. The link /b#install is unknown before the move. After it, it's intact and found at /b#install, so it's in no report. So is a link that was cited in 2023.
3. **A carried anchor is respelled, which can change what it opens.** `/pets/addPet` comes back as `%2Fpets%2FaddPet`, which a page that routes by its anchor may not know. `:~:text=read%2Donly%2C%20always` comes back as `:~:text=read-only,%20always`, where the - and the comma have become syntax. The ticket asks for a recorded link's form, but these are now the answers that people mend links from.
4. **The file can send a reader to the section that /resolve avoids.** Merge d into e, which has its own section at install. /d#install resolves to plain /e, but /d redirects to /e and a browser keeps the anchor. No item in the map warns of it. Nor does a plan's report list a link, already broken, that would lose its anchor in this way.
5. **The service can settle a split with no editor.** Split f into g and h without saying where its section s went, and retire h. /f#s is found at /g#s, and /f redirects to /g, though s may have gone with h.
6. **A split that's recorded late is hidden by a choice.** Choose j for a link, and then record that j was split into j and l in 2022. The link stays found at j, and isn't in /reports/ambiguous, though the editor never saw l.
7. **A writer can overrule an editor's choice by correcting their own record.** An editor chose g after a writer's split of e into f and g. The writer replaces that with a merge of e into f. The link is now found at f, while it shows the choice g, with nothing to say that this has lapsed.
8. **The file has `*` and `:` as they are.** Old addresses such as /docs/* and /u/:id become the lines `/docs/* /n12 301` and `/u/:id /n13 301`. A host that reads those as patterns would redirect pages that are in use.
9. **A large plan's report comes close to the 30 s deadline.** For a harmless plan over 1,000 pages, with 30 sections each and 20,000 links, one request took 28 s. With `limit=500` it took under 1 s.

## 2027-01-08, of d98204f
The code is the same, so this looked where the review above didn't. Two bugs: one takes hundreds of plans on one day, and the other is small. No link resolved against the rules.

### What was tried
All of it went through the built program, on Postgres.
- 113 random histories in which 15 days went by, against a new day-by-day model. A day passed by moving every stored date back, so no request ran across midnight. Plans came due, missed their day or were withdrawn afterward, and choices aged and lapsed. Every refusal, link, report, plan's report, map and file agreed, as did /addresses and filtered /changes in small pages.
- Up to 64 writers at once on unrelated pages, the largest records among a stream of small ones, and paging through 87,000 addresses.
- About 1,000 cut database connections, with extra cuts around commits. Each write that was retried under its key was done once.
- One key from two accounts, or after a new token. The longest queries, stray fields in steps, the years 1 and 9999, a database with another time zone and date style, and an upgrade from 6d82cd0 with data.
- A site that renames every page at each release. With 500 pages the file took 4 s after 40 releases, and 19 s after 100. So whoever fixes the bug above should try few pages with long histories too.

### Bug: an approved plan's report can't be had on a busy day, whatever the `limit`
**Input.** On an empty database:
1. Publish ref at /ref, and pN at /pN for each N from 0 to 599, on 2020-01-01. That day, give each pN the ten sections sN-0 to sN-9, each at the anchor of its name.
2. Record one link, to /p0, cited on 2020-06-01.
3. For each N, propose and approve a separate restructuring for 2040-01-01 that merges pN into ref.
4. Propose and approve one more for that day, which publishes the page new at /p0.
5. `GET /changes/ID/impact?limit=1`, for the plan that merges p0.

**Right answer.** 200, with that link: intact without the plan, and changed and found at /ref with it. README.md sets no limit on a day's plans, and its cure for a slow reply is a smaller `limit`. The program gives that answer in 0.3 s if the other 599 merges are in one plan. Before step 4, the report takes 0.2 s.

**What it did.** 504 "the request took too long" after 30 s, on all four tries, one of them after a restart and `analyze`. In place of 600 pages and plans, 100 took 1 s, 200 took 4 s and 400 took 17 s. With 1,000 and no sections, it was 504 again.

### Bug: a repeated request for a token is done twice
**Input.** Add an account. Send `POST /accounts/ID/token` twice, both times with `Idempotency-Key: t`. Then use the first reply's token.

**Right answer.** It works. README.md says that a write that's repeated with the same key is done once, and makes no exception.

**What it did.** Each reply had a different token, and the first then got 401. A comment in the code says that this is meant, but neither README.md nor NOTES.md tells a caller.

### For the owner to decide
Each was seen, and none is ruled out by README.md or NOTES.md, but each could hurt a user. The numbers go on from those above. Pages were published on 2020-01-01, and links cited on 2020-06-01, except in 11.

10. **Two plans of one day can hide a link from both of their reports.** One moves the section at /a#s to b. The other renames a to /a2 and publishes a stranger at /a. As proposals, each lists the link /a#s. Once the first is approved, the second's report is empty, and once both are, both are empty. The link is intact today, will open the stranger on that day, and is in no report.
11. **A link that's recorded on the day of a move changes what it meant.** Record a link to /a, cited today, and it means a. Then record that today a moved to /a2 and n took /a. The link now means n, is intact, and is in no report. If nothing takes the address, it's broken, with no successor.
12. **A misspelled name in a query is ignored, and can erase the wrong choice.** With choices for both /e and /e#s, `DELETE /redirects/choice?address=/e&ancor=s` gives 204 and deletes the one for /e, whose line leaves the file. `/redirects/file?date=2040-01-01` gives today's file, with 200. A stray name in a step gets 400.
13. **The file drops trailing slashes and respells addresses.** Renaming /old/ to /guide/ gives `/old /guide 301`, and /c%2B%2B is written /c++. A host that matches paths exactly wouldn't redirect the addresses that were published.
14. **A page is gone though all of its sections live on.** Move a's only section to b, and retire a. /a is gone, with no successor and no line in the file, and the map has no target for an editor to choose.
15. **A writer needs no editor to change the redirects.** A writer's merge of a into b, dated today, puts `/a /b 301` in the file at once. Dated tomorrow, it would need approval.
16. **Replacing an admin's token may not shut them out.** An admin account that they added beforehand still works, and no route lists the accounts.
