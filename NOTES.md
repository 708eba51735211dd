# Notes

## Open questions
The spec is a short brief. These are the readings that were chosen, for the owner to confirm.

- **Does a merge or a split that has already happened need approval?** No. A writer records anything dated today or earlier. Only a restructuring, which is dated after today, waits for an editor.
- **May editors approve their own proposals?** Yes, so that a team with one editor can work.
- **How fine is a "moment"?** A day, in UTC. A step holds for all of its day, so a link that was cited on the day of a move means what the address held after the move.
- **What does a link mean if its address was empty when it was cited?** The answer is "unknown". The service doesn't guess at an earlier or a later holder.
- **Where is a section that a split doesn't mention?** If its page carries on, it stays there. If its page ends, every part is a possible successor until someone records its move.
- **Whom does an editor's choice bind?** One recorded link, since two links to a page that was split may mean different parts of it.

## Rules that must always hold
1. An address belongs to at most one page on any day, and an anchor on a page to at most one section.
2. A link leads to the content that was at its address when it was cited, and never to a stranger that took the address later.
3. A link to a section follows that section, wherever the rest of its page goes.
4. When several successors are possible, the answer lists exactly those, and only an editor chooses among them.
5. A scheduled restructuring changes no answer until an editor has approved it and its day has come.
6. A link is never called intact if a reader who follows it would find something else, and a planned move's report has every link that it would break.
