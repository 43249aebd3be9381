# Notes

## Open questions about the spec
None.

## Rules that must always hold
1. An open proposal is always waiting on somebody by name, and a finished one on nobody.
2. My list has every proposal where the next move is mine, and no others.
3. A revision cancels my approval if it changes one of my files, and only then. Nothing else does,
   but my own objection, or a new table or a handover that gives me another file or leaves me with
   none.
4. My waiting time builds up only during my own turn, and nothing takes away what has built up.
5. A bystander's comment changes nobody's turn and nobody's time.
6. Nothing is merged until each file is approved by one of its maintainers, as it is now, unless
   the author is the only one who maintains it. I never review my own work.
7. Nobody speaks in my name, and what was said is never changed or lost.
8. While I'm a reviewer, other people's questions and objections can't crowd out mine.
9. I never get a file that the table doesn't let me review, even by objecting, being asked for or
   taking over.
10. Once I've objected to a proposal, a file that a revision adds to it, and that I may review,
    never goes to someone who has neither objected nor taken over from an objector. Nor does it go
    to an objector who is out of the review by a handover, unless I'm out in that way too.
11. Asking for someone never moves a file that the proposal already has.
12. A handover moves only `from`'s files, never settles an objection, and never makes a file count as
    approved.
13. The service never picks me for a file while I'm away, if someone present may review it, unless
    it's due to me as an objector.
14. Only I say whether I'm away, and that moves no file and changes no turn, approval or time.
15. Whatever is stored for a project or a discussion, and any reply that's kept for a key, counts
    against somebody's daily quota. What one account makes the server keep in a day, with what its
    tables add, stays near those quotas.
16. What a table adds to proposals never gets my proposal or my move refused.

## Other rules

### People and projects
- One address may sign up 600 accounts an hour.
- Accounts and projects can't be renamed or deleted, and a project's lead doesn't change.
- A lead may name anyone as a maintainer without asking them, which puts proposals in that person's
  list. They can close those.
- A lead may merge their own work by emptying the table, which drops any objections too. The
  discussion shows the reassignment.
- A bystander is anyone but the author and the chosen reviewers, even a maintainer of the same
  folder. A bystander can't ask, object or approve.

### Who gets a file
- If the lead is the author, and nobody else maintains a file, it needs no review, and is listed in
  `unreviewed_files`.
- "Least busy" means reviewing the fewest open proposals, in all projects. Then the table's order decides.
- A file that a table moves, or that a revision adds and that's due neither to an objector nor to
  someone who's asked for, goes to someone who has to review anyway, if one maintains it and isn't
  passed over as away. That includes a reviewer whose files the same revision removes, as in a
  rename, or the same table moves, even if the other reviewers could have covered everything.
  Otherwise a reviewer who has approved is asked again, sooner than a new one is added.
- The files that go to objectors, or to someone who's asked for, don't count in the choice of
  reviewers for a request's other files.
- A new ownership table reaches open proposals one at a time, just after it's saved, and always
  before any move but a comment. A file moves only if its reviewer may no longer review it.
  Whoever gains a file has to approve again. The move is a `reassignment` entry, with no `by`.
  It passes over those who are away when it reaches the proposal.
- A reviewer whom a revision or a table leaves with no files drops out, along with their approval,
  their open questions and objections, and the questions put to them. Their time is kept.

### Discussions and time
- An objection takes back its reviewer's approval. Neither an approval nor a revision settles a question.
- Once a proposal has 200 open questions and objections, a person may ask only if they have no
  question open, and object only if they have no objection open. Those that a handover gave them count
  as theirs, and they may withdraw them.
- A merged or closed proposal can't be reopened, but still takes comments.
- A proposal is in a person's list once, with their oldest duty. For a review, the comment is the
  latest entry that gave them a file, changed one, or answered or dropped something that they had
  raised. For a merge it's the latest that wasn't a plain comment.
- Time is the machine's clock, and includes nights, weekends and time when the server was down. If
  the clock is set back, only the turn that's under way gets shorter. So a turn that ends while the
  clock is fast keeps the extra time for good, and one that starts then stays at 0 until the right
  time has caught up with its start.

### Requests
- A path is relative, with no `.`, `..`, empty part, backslash or byte below a space. Case matters.
- A `reviewer` that's null is the same as none. An empty one is an unknown name.
- Sizes: 1,000 files in a proposal; 1,024 bytes in a path, 16,000 in a text and 200 characters in a
  title; 2,000 folders and 1,000 people in a table, with 20 for a folder. A project's name is up to
  64 lower-case letters, digits, dashes or underscores.
- A request's body may be 5 MiB for a proposal, a revision or a table, and 128 KiB for anything else.
  A longer one gets 413, even if what it holds is within the sizes above.

### Quotas
A request that would pass one gets 409, and changes nothing. No quota keeps a person from going away
or coming back. For bytes, a person's day starts with their first write, and a restart of the server
clears the count.
- **100 projects** that a person leads.
- **2,000 entries** that they write in 24 hours. This leaves out a table's reassignments, and closing
  someone else's proposal, which it never refuses. The bytes of that close still count.
- **50 MB a day** of memory that their requests take. That counts their projects, tables, proposals
  and entries, and 500 bytes more for each file that a proposal starts with or grows by. It leaves
  out what a table adds to proposals, and accounts and sessions. Removing something gives nothing back.
  - A write with an `idempotency-key` also counts 500 bytes, and its reply if that's kept. One of over
    1 MiB isn't, and its repeat gets 409 `already_done`. A move's reply counts in full, even where
    it names reviewers whom a table brought in.
  - A repeat costs nothing, and gets its first reply even once the quota is spent. If memory is short,
    the store may keep just the key, and the repeat then gets `already_done` too.
  - Going away or coming back under a key counts too, and can pass the quota. The store stops that at
    100,000 keys a day, with 429.
- **Another 50 MB a day** for what their tables add to proposals, in all the projects that they lead.
  Only a table is refused for this.
  - A table counts, when it's saved, for the most that it could add. For each open proposal in which
    it moves a file, that's 500 bytes, 500 for each reviewer that it could bring in, and 50 for each
    of those files that had none. A proposal that comes or changes while the table's request is
    under way counts as if all its files moved.
  - That stays counted if it adds less, or is replaced before it has reached every proposal.
  - A table that alone would pass 50 MB is refused until some of those proposals are closed. The lead
    can also move a few folders each day.

### Data that earlier versions saved
- If it's from before objectors were recorded, they're those whose objections were open, in the order
  of those objections. One that had been settled by then doesn't count.
- If it's from before those who hand over were recorded, they're ordinary objectors.
- If it's from before closes were told apart, none of its closes counts toward the 2,000 entries.
