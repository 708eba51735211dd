# Notes

## Rules that must always hold
1. An address belongs to at most one page on any day, and an anchor on a page to at most one section.
2. A link leads to the content that was at its address when it was cited, and never to a stranger that took the address later.
3. A link to a section follows that section, wherever the rest of its page goes.
4. When several successors are possible, the answer lists exactly those, and only an editor chooses among them.
5. A scheduled restructuring changes no answer until an editor has approved it and its day has come. For a redirect map, that's by the map's day.
6. A link is never called intact if a reader who follows it would find something else.
7. A link is broken just when no page has its address, and every recorded link that isn't intact is in exactly one of the reports changed-meaning, broken and unknown.
8. A plan's report has every link that approving it would harm, on its day or later, whenever that link was cited. And a link that's intact on the eve of a day's approved plans, and changed, partial or broken on that day, is in the report of at least one of them.
   - The report compares the site with and without the plan. For a proposal that's on its day and every later one, and for an approved plan it's on its own day. Other proposals don't count.
   - Approved changes of that day that rely on the plan count as part of it. They're those that couldn't be approved again, one at a time, without it.
   - A link is harmed if it would stop being intact, become broken or changed, go from found to ambiguous, or become gone. So is one whose `shown` would differ, if its condition is unknown with the plan or without it.
   - On the plan's own day, a link is also harmed if it was intact on the eve, isn't with the plan, and would resolve differently without it.
9. Only an editor or an admin can make, change or erase the choice that a link shows, or the choice for a place.
10. A redirect is right for every one of its place's links, whatever day it was cited: it leads to that link's only successor, or follows an editor's choice among its successors.
11. A place that's in use is never redirected or called gone, and every target is in use, so there are no chains or loops.
12. Every place with a link that isn't intact has an item in the redirect map, unless its address's item already gives the same result.
13. A link to an unrecorded anchor, which is one that no section had when it was cited, is followed and judged as a link to its whole page, and is never given any anchor but the one that it cited. A recorded section at that anchor, or one that may be there after a split, makes two differences:
    - A successor gets no anchor if a section has it there on the day of the answer. That includes the cited page.
    - The link is unknown, and never intact, if a section has had the anchor on the page that it shows, on any day up to the answer's.
14. A request with a query name that its route doesn't take changes nothing. That name is reported ahead of any other 400, 404 or 409 from the route, but a 401 or a 403 comes first.

## Other rules
- An address is a path, with no host, query, empty segment or dot segment. A trailing slash and the way it's escaped make no difference, but case does. Addresses and anchors have up to 1,000 bytes, as the service spells them.
- A key is never used again, and a page or a section that has been ended can't come back, unless the change that ended it is withdrawn.
- Nothing can be cited after today.
- A day's steps take effect together, so two pages can swap addresses. In one day a page can have one new address and one merge, split or retirement, and a section can be placed once. A page can't be renamed, merged away, split or retired on the day that it's published.
- The pages that a merge or a split goes into have to be on the site at the end of that day.
- A merge or a split is refused if it could put two sections at one anchor. Move or remove one of them in the same change.
- A retired page's sections are gone, until a step moves them to another page.
- A section that a split doesn't mention stays on its page, if that carries on. If the page ends, every part is a possible successor until someone records the section's move. Meanwhile the section has a place on each part, which is in use, and a link that's cited to it there is taken at its word, and is intact.
- A successor that has been retired isn't listed. So if only one part of a split is left, the link is found there with no editor's choice.
- A link to a whole page follows that page's merges and splits, and not its sections. It's intact even if every section has moved away, and gone if the page is then retired.
- A link to a page whose only successor has its address is intact, and so is a link to a page that another was merged into.
- If a link's address had no page when it was cited, the service doesn't guess at an earlier or a later holder. The link has no `meant` and no successors, and its condition is unknown while a page has the address.
- A proposal reserves nothing, and has to be approved before its day. Editors may approve their own. Once it's approved, any record that would disagree with it is refused, and the list of addresses shows the ones that it will give.
- A withdrawn change is kept, but counts as never having happened. It can't be withdrawn while another relies on it, unless a record replaces it.
- An account can't be removed or given another role. To shut someone out, replace their token.
- An editor's choice for a recorded link binds that link, and not others with the same citation or the redirect map.
- A chosen page is followed onward from the day of the choice. If it's merged away, split up or retired, the link follows that, however the step is dated. But if the page carries on after a split that's dated no later than the choice, the link stays with it, even if the split is recorded afterward. An editor can choose again.
- A place's choice is kept until an editor replaces or deletes it, even if it lapses or the place is used again. It doesn't bind the place's links from after its day. If it makes all of the place's links intact, or gives an anchor the same redirect as its address, no item shows it.
- The redirect map examines only the addresses that a page has had by the map's day, so a later plan doesn't move `next`, which is an opaque token.
