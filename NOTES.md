# Notes

## Rules that must always hold
1. An address belongs to at most one page on any day, and an anchor on a page to at most one section.
2. A link leads to the content that was at its address when it was cited, and never to a stranger that took the address later.
3. A link to a section follows that section, wherever the rest of its page goes.
4. When several successors are possible, the answer lists exactly those, and only an editor chooses among them.
5. A scheduled restructuring changes no answer until an editor has approved it and its day has come. For a redirect map, that's by the map's day.
6. A link is never called intact if a reader who follows it would find something else, and a planned move's report has every link that approving it would break, on its day or later.
7. A link is broken just when no page has its address, and every recorded link that isn't intact is in exactly one of the reports changed-meaning, broken and unknown.
8. A plan's report has every link that would open a page without the plan and none with it, on a day that it compares, whenever that link was cited.
9. Only an editor or an admin can make, change or erase the choice that a link shows, or the choice for a place.
10. A redirect is right for every one of its place's links, whatever day it was cited: it leads to that link's only successor, or follows an editor's choice among its successors.
11. A place that's in use is never redirected or called gone, and every target is in use, so there are no chains or loops.
12. Every place with a link that isn't intact has an item in the redirect map, unless its address's item already gives the same result.
13. A link to an unrecorded anchor, which is one that no section had when it was cited, has the successor pages and the outcome of a link to its whole page. Carrying its anchor changes neither those nor its condition.
14. A link to an unrecorded anchor is never given any anchor but the one that it cited.
15. A link that's intact on the eve of a day's approved plans, and changed, partial or broken on that day, is in the report of at least one of them.
16. A link to an unrecorded anchor is never intact on a page where a recorded section has had that anchor.
17. A request with a misspelled query name changes nothing.

## Other rules
- An address is a path, with no host, query, empty segment or dot segment. A trailing slash and the way it's escaped make no difference, but case does. Addresses and anchors have up to 1,000 bytes, as the service spells them.
- Every answer gives an anchor's / and ? unescaped. Either spelling names the same anchor.
- A query name that a route doesn't take is reported ahead of any other 400, 404 or 409 from that route, but a 401 or a 403 comes first.
- A key is never used again, and a page or a section that has been ended can't come back, unless the change that ended it is withdrawn.
- Time goes in whole days, in UTC. A step holds for all of its day, so a link that was cited on the day of a move means what the address held after the move.
- A day's steps take effect together, so two pages can swap addresses. In one day a page can have one new address and one merge, split or retirement, and a section can be placed once. A page can't be renamed, merged away, split or retired on the day that it's published.
- The pages that a merge or a split goes into have to be on the site at the end of that day.
- A merge or a split is refused if it could put two sections at one anchor. Move or remove one of them in the same change.
- A retired page's sections are gone, until a step moves them to another page.
- A section that a split doesn't mention stays on its page, if that carries on. If the page ends, every part is a possible successor until someone records the section's move. A link that's cited to it on one of those parts is taken at its word, and is intact.
- A successor that has been retired isn't listed. So if only one part of a split is left, the link is found there with no editor's choice, and it's intact if that part has its address.
- A link to a whole page follows that page's merges and splits, and not its sections. It's intact even if every section has moved away, and gone if the page is then retired.
- If a link's address had no page when it was cited, the service doesn't guess at an earlier or a later holder. The link has no `meant` and no successors. Its condition is unknown while a page has the address, and broken while none does.
- If no section had a link's anchor when it was cited, it's followed and judged as a link to the whole page, and `meant.section` is null. But where it would be intact, it's unknown if a recorded section has had that anchor on the page that it shows, or may have after a split, on any day up to the answer's. That holds whenever it was cited.
- An unrecorded anchor is carried to each successor, except one where a recorded section has it, or may have it after a split, on the day of the answer. That includes the cited page, so if such a section is the heading that was cited, date its `add_section` from when the heading was first there. A section that had the anchor only on earlier days doesn't stop it being carried.
- A link to a page whose heir has its address is intact, and so is a link to a page that another was merged into.
- Nothing can be cited, or recorded as having happened, after today in UTC.
- What has already happened needs no approval, even a merge or a split. Only a restructuring, which is dated after today, waits for an editor.
- Editors may approve their own proposals.
- A proposal reserves nothing, and has to be approved before its day. Once it's approved, any record that would disagree with it is refused, and the list of addresses shows the ones that it will give.
- An account can't be removed or given another role. To shut someone out, replace their token.
- A withdrawn change is kept, but counts as never having happened. It can't be withdrawn while another relies on it, unless a record replaces it.
- A plan's report compares the site with and without the plan. For a proposal that's on its day and every later one, and for an approved plan it's on its own day. Other proposals don't count. It lists a link that would stop being intact, would become broken or changed, or would become ambiguous or gone. It also lists a link whose `shown` would differ, if its condition is unknown with the plan, without it, or both. Approved changes of that day that rely on the plan count as part of it. They're those that couldn't be approved again, one at a time, without it.
- A plan's report, proposed or approved, also lists a link that's intact on the day before the plan's, isn't intact on that day with the plan, and would resolve differently on it without the plan. Its `on` is the plan's day.
- An editor's choice for a recorded link binds that link, and not others with the same citation or the redirect map.
- A chosen page is followed onward from the day of the choice. If it's merged away, split up or retired, the link follows that, however the step is dated. The choice is ignored, though the link still shows it, if a correction shows that the page had never been a successor by that day, or if the link's section has been placed again since the page had it.
- If a split of a chosen page is recorded after the choice, but dated no later, and the page carries on, the link stays with that page. An editor can choose again.
- A section that may be on any part of a split has a place on each of them, and each is in use.
- A place's choice is kept until an editor replaces or deletes it, even if it lapses or the place is used again. It doesn't bind the place's links from after its day. If it makes all of the place's links intact, or gives an anchor the same redirect as its address, no item shows it.
- The redirect map examines only the addresses that a page has had by the map's day, so a later plan doesn't move `next`, which is an opaque token.
