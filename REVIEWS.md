# Reviews
The three bugs below have since been fixed, and so have questions 4 and 7. The owner has decided that
the other questions stay as built.

## 2027-01-08, at 32f69ae
One bug was found, in the daily quota. None was found in turns, approvals, times or who gets a file.

### Bug: one account can store far more than its 50 MB a day
**Input.** Eve joins and creates the project `e`. She sends the same `PUT /projects/e/owners` again
and again, each time with a new `idempotency-key` header. Its table has 950 folders, each with a
name of 1,000 bytes and one maintainer, so it's just under 1 MB.

**Right answer.** What she makes the server keep stays within about 50 MB, or she's refused with
"You have stored too much today." NOTES.md says that a person may store 50 MB in a day, and its
rule 9 says that whatever is stored for a project counts against somebody's quota.

**What it did.** All of 1,500 requests got 200, in about 35 seconds. The server grew from 37 MB to
1,468 MB, with 2.1 GB on disk, and still took 1,451 MB after a restart. Without the header, 200 such
requests added 14 MB.

With `STET_MEMORY=1G`, the growth stopped at about 460 MB, and others could still write. But after
800 of her requests:
- Others had room for 233 proposals of 1 MB before they got 507. Without her, they had room for 671.
- When Zed repeated a proposal of 200 files under its key, he got 409 `already_done`, which doesn't
  give its number. Without her, he got his first reply.

### For the owner to decide
README.md or NOTES.md names each of these gaps, so they aren't counted as bugs. Each was seen on the
built server. Ann and Bob maintain net/, and Zed is the author. In the first five, Zed merges without
Ann's approval.

1. **Should an objection survive a move into a file that's already there?** Zed posts net/a for Ann,
   and adds net/b, asking for Bob. Ann objects. Zed removes net/a and edits net/b, which drops Ann
   and her objection. Now that he can ask for a reviewer, he can set this up in any shared folder.
2. **Should a maintainer who wasn't chosen be able to object?** Ann objects. Zed closes the proposal
   and posts it again, asking for Bob, who approves. Ann's objection to the new one is a 403.
3. **Should an open question protect a reviewer, as an objection does?** Ann asks Zed a question. He
   removes her file, and adds it again asking for Bob. Her question is dropped unanswered, the
   proposal isn't in her list, and her objection is now a 403.
4. **Should an open objection come before an old one?** Bob objects and hands over to Ann, who
   objects too. Zed renames the file, asking for Bob. Ann drops out, and both objections are gone.
5. **Should it take the lead to replace an objector who's away?** Ann objects and goes away. Bob
   takes over at once, without her or the lead, and his approval settles her objection.
6. **Should the lead always be able to hand over?** Ann opens 200 questions and an objection. The
   lead's handover of her files to Bob is refused as `too_many_open`.

### What was tried
- 400 random discussions, with about 33,000 moves, new tables, absences and kills, against a model
  written for this review. Refusals, files, approvals, duties and lists all agreed.
- A merge, an objection, a revision and a handover at once, 150 times, and one key sent 20 times by
  four callers. Keys that were reused, or sent by another person or after a kill. A bystander's
  comment and a kill during a turn. A kill just after a new table, with 4,000 open proposals.
- Names that differ in case or Unicode form, control characters, huge numbers, unknown fields, and
  another person's page cursor.
- The largest inputs: 2,000 folders, 1,000 reviewers who all object, 1,000 paths of about 1,024
  bytes, and a discussion of 100 revisions of 2 MB. No request that was timed took over 0.2 s.
  One revision within NOTES.md's sizes got a 413: it renamed 1,000 such paths, which were in Cyrillic
  and sent as `\u` escapes. Neither page gives the limit of 5 MiB on a body.
- Not tried: changing the clock, disk faults, and data from older builds.

## 2027-01-08, second review, at efb2345
Two more bugs were found, both where a new table meets the daily quota. Neither uses an
`idempotency-key`. The code is as it was at the first review, so that one's bug and questions stand.

### Bug: one table takes an account far past its 50 MB, and can stop everyone's writes
**Input.** The server has 1,000 accounts, m0 to m999, which can be anybody's. Eve creates a project
with a name of 64 letters, and leaves its table empty. She posts 669 proposals, each of the 1,000
files `0/a` to `999/a`, which is just within her quota. Then she saves one table, which gives `0/` to
m0, `1/` to m1, and so on.

**Right answer.** What she makes the server keep stays near 50 MB, or the table is refused. NOTES.md
says that a person may store 50 MB in a day, and that what a table adds counts against the lead. If
she saves the same table first, she's refused after 136 proposals, with the server at 90 MB.

**What it did.** The table got 200, and in 49 seconds the server grew from 59 MB to 351 MB. It had
started at 14 MB, and still took 344 MB after a restart.

With `STET_MEMORY=300M`, Zed's proposal of one file and Ann's approval, in another project, then got
507, before and after a restart. With the table first, both got 201.

### Bug: a stranger's proposals can use up a lead's quota, and silence her in every project
**Input.** Lea leads `k`, whose table gives `/` to Ann. She also reviews two of Zed's proposals in
Bob's project `o`, and has approved the first. Eve, who has only joined, posts 2,000 proposals to `k`,
each of the 100 files `0/a` to `99/a`, which takes 3 seconds. Lea then saves one table, which gives
each of those 100 folders a maintainer of its own. Once it has reached Eve's proposals, Lea objects to
Zed's first proposal, and approves his second.

**Right answer.** Both get 201, as they do if Eve has posted nothing. Lea has sent about 5 KB all day.
NOTES.md does count a table's additions against the lead, but README.md says that nobody can be
crowded out, and that "a reviewer who has no objection open can always object". A stranger shouldn't
be able to take that from her, least of all in another project.

**What it did.** Both got 409, "You have stored too much today." Zed could still merge the first, and
the second stayed in her list with her time running. She also couldn't comment, close one of Eve's
proposals, or change the table again. A restart cleared it. A table of 20 folders does the same if Eve
uses five accounts. With one account, 80 folders weren't enough.

### For the owner to decide
Each was seen on the built server, except for the clock, which was simulated.

7. **Should closing spam use up a maintainer's 2,000 entries?** Ann approves Zed's proposal. Eve posts
   2,000 from one account, and Ann closes 1,999 before she's refused. Her objection to Zed's is then a
   409, and he merges. README.md warns only of many accounts.
8. **Should a reviewer who loses all their files to a table count as reviewing anyway?** Ann has net/a,
   Bob ui/b and Cyd doc/c, and nobody has approved. A new table gives net/ and doc/ to Cyd, and ui/ to
   Cyd and Ann. Ann gets ui/b, although Cyd could have covered everything. NOTES.md allows that only
   for a revision, so either it or the choice should change.
9. **Should time from a wrong clock stay for good?** The clock is ten days fast for five seconds, and a
   table moves Ann's file to Bob just then. Ann keeps the ten days. A day after the clock is put right,
   Bob's time is still 0.

### What was tried
Nothing else was found in these, which the first review left out:
- Data from four older builds (7e5316f, 54356a1, 775f85f and e453ec0), with random discussions, opened
  by each next build and directly by this one. Proposals, entries, every page of each list, sessions
  and kept replies were the same. Each older build refused this one's data, and left it whole.
- In simulation, a full, failing or slow disk while a table was reaching proposals, then a repeat and a
  power cut. The clock set back and forward during turns, and before a new table.
- Data files cut short, emptied, removed or with a bit changed, the folder replaced while in use, and
  a second server on it. Each was refused or lost nothing, but for one case, which is the store's way
  of starting: a journal cut in half after a kill opens without its second half, and the log mentions
  only 77 bytes. After a clean stop, that's refused.
- One account sending costly, refused merges on 400 connections. Others' writes took 12 ms at most.
  Restarts with 2,000 questions and objections open on one proposal took under a second.
- Bodies padded to 4 MB, names of up to 4 MB, repeated JSON keys, bad UTF-8, and odd URLs and queries.
