# Reviews

## 2027-01-08, at 32f69ae
One bug was found, in the daily quota. None was found in turns, approvals, times or who gets a file.

### Bug: one account can store far more than its 50 MB a day
**Input.** Eve joins and creates the project `e`. She sends the same `PUT /projects/e/owners` again
and again, each time with a new `idempotency-key` header. Its table has 950 folders, each with a
name of 1,000 bytes and one maintainer, so it's just under 1 MB.

**Right answer.** What she makes the server keep stays within about 50 MB, or she's refused with
"You have stored too much today." NOTES.md says that a person may store 50 MB in a day, and its
rule 9 says that whatever is stored for a project counts against somebody's quota.

**What it did.** All of 1,500 requests got 200, in about 35 seconds. The server grew from 37 MB to
1,468 MB, with 2.1 GB on disk, and still took 1,451 MB after a restart. Without the header, 200 such
requests added 14 MB.

With `STET_MEMORY=1G`, the growth stopped at about 460 MB, and others could still write. But after
800 of her requests:
- Others had room for 233 proposals of 1 MB before they got 507. Without her, they had room for 671.
- When Zed repeated a proposal of 200 files under its key, he got 409 `already_done`, which doesn't
  give its number. Without her, he got his first reply.

### For the owner to decide
README.md or NOTES.md names each of these gaps, so they aren't counted as bugs. Each was seen on the
built server. Ann and Bob maintain net/, and Zed is the author. In the first five, Zed merges without
Ann's approval.

1. **Should an objection survive a move into a file that's already there?** Zed posts net/a for Ann,
   and adds net/b, asking for Bob. Ann objects. Zed removes net/a and edits net/b, which drops Ann
   and her objection. Now that he can ask for a reviewer, he can set this up in any shared folder.
2. **Should a maintainer who wasn't chosen be able to object?** Ann objects. Zed closes the proposal
   and posts it again, asking for Bob, who approves. Ann's objection to the new one is a 403.
3. **Should an open question protect a reviewer, as an objection does?** Ann asks Zed a question. He
   removes her file, and adds it again asking for Bob. Her question is dropped unanswered, the
   proposal isn't in her list, and her objection is now a 403.
4. **Should an open objection come before an old one?** Bob objects and hands over to Ann, who
   objects too. Zed renames the file, asking for Bob. Ann drops out, and both objections are gone.
5. **Should it take the lead to replace an objector who's away?** Ann objects and goes away. Bob
   takes over at once, without her or the lead, and his approval settles her objection.
6. **Should the lead always be able to hand over?** Ann opens 200 questions and an objection. The
   lead's handover of her files to Bob is refused as `too_many_open`.

### What was tried
- 400 random discussions, with about 33,000 moves, new tables, absences and kills, against a model
  written for this review. Refusals, files, approvals, duties and lists all agreed.
- A merge, an objection, a revision and a handover at once, 150 times, and one key sent 20 times by
  four callers. Keys that were reused, or sent by another person or after a kill. A bystander's
  comment and a kill during a turn. A kill just after a new table, with 4,000 open proposals.
- Names that differ in case or Unicode form, control characters, huge numbers, unknown fields, and
  another person's page cursor.
- The largest inputs: 2,000 folders, 1,000 reviewers who all object, 1,000 paths of about 1,024
  bytes, and a discussion of 100 revisions of 2 MB. No request that was timed took over 0.2 s.
  One revision within NOTES.md's sizes got a 413: it renamed 1,000 such paths, which were in Cyrillic
  and sent as `\u` escapes. Neither page gives the limit of 5 MiB on a body.
- Not tried: changing the clock, disk faults, and data from older builds.
