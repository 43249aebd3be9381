# Whose Turn to Reply

An HTTP service that follows a project's review discussions, and shows each person only the ones
where the next move is theirs. A contributor posts a proposal with the files that it touches. The
service picks a few reviewers from the project's ownership table, and then follows questions,
objections, approvals and revisions to say whose turn it is, and for how long it has been.

## Running it

    stet build
    tmp/main

It listens on 127.0.0.1:8080 and keeps its data in data/. `HOST`, `PORT` and `DATA` change those.
Here Ann sets up a project, and Zed sends her a proposal:

    join() {
      curl -s 127.0.0.1:8080/join --json '{"name": "'$1'", "password": "a long password"}' |
        sed 's/.*"token":"\([^"]*\)".*/\1/'
    }
    api() { token=$1 route=$2; shift 2; curl -s -w '\n' --oauth2-bearer $token 127.0.0.1:8080$route "$@"; }
    ann=$(join ann) zed=$(join zed)

    api $ann /projects --json '{"name": "kite"}'
    api $ann /projects/kite/owners -X PUT --json '{"owners": [{"folder": "net/", "maintainers": ["ann"]}]}'
    api $zed /projects/kite/proposals --json '{"title": "Retry lookups", "files": ["net/dns.c"]}'
    api $ann /projects/kite/proposals/1/questions --json '{"to": "zed", "text": "Why three tries?"}'
    api $ann /inbox
    api $zed /inbox

Ann's list is now empty, and Zed's has her question:

    {"items": [{"project": "kite", "number": 1, "title": "Retry lookups", "task": "answer_question",
      "comment": {"entry": 2, "by": "ann", "at": "…", "kind": "question", "text": "Why three tries?"},
      "other_duties": 0, "last_entry": 2, "since": "…", "this_turn_seconds": 0, "total_seconds": 0}],
     "next": null}

Before you let others reach it:
- **Signing up is open to all.** Quotas are per account, so many accounts can still fill the
  server's memory, or a maintainer's list.
- **A name proves nothing about who holds it.** Whoever asks first gets it, even if it's an e-mail
  address or looks like another's. A lead should check with a person before naming them.

## Whose turn it is

Each file goes to one maintainer of the nearest folder that has any besides the author, or else to
the project's lead. The service prefers people who cover many files, and then the least busy.
An open proposal can be waiting on several people at once:

| It's your turn to | If |
|-|-|
| `review` | You're a reviewer, you haven't approved, and no question or objection of yours is open |
| `answer_question` | A question to you is open |
| `address_objection` | You're the author, an objection is open, and you have no open question for the one who made it |
| `merge` | You're the author, every reviewer has approved, and no question or objection is open |

An answer settles one question or objection. A reviewer's objections are also settled when they
approve, or when a revision changes their files. A plain comment never passes the turn.

### Asking for a reviewer

A proposal or a revision may have a `reviewer`, which is one person's name. **They get each file that
the request adds, if the table lets them review it,** however busy they are, and even if that adds a
reviewer or costs them their approval. In a new proposal, every file counts as added. The other new
files are placed as usual, and those that the proposal already has stay where they are.

- **Asking can't get around an objection.** A file that an objector may review goes to the person
  who's asked for only if they're an objector too. Nor can asking undo a handover.
- If the person is away, or may review none of the added files, the files are placed as if no name
  had been given. That includes an author who names themselves, and it isn't an error.
- The name counts for that request alone. Later revisions and tables take no notice of it.
- An unknown name is a 400, and nothing is saved. A revision that has a name and no files is refused
  as `nothing_changed`.
- In `GET P/entries`, the request's entry shows `reviewer`, whether or not they got a file. Other
  entries don't have that field.

An author can replace a reviewer who hasn't objected, by removing their files and adding them again
with another's name. That drops the reviewer's open questions.

### After an objection

An *objector* is anyone who has ever objected to the proposal, even if that's settled or withdrawn,
or they have since approved or dropped out. The service can't tell a renamed file from a new one, so
**a file that a revision adds goes to an objector, if the table lets one review it.** That comes
before every other preference, even if it adds a reviewer or costs the objector their approval.

An objector who dropped out by a handover comes after every objector who didn't, even if they're asked
for or the others are away. That lasts until they have a file again, judged before the revision.

Apart from that, objectors who aren't away come first. Then comes the one whom the revision asks
for, unless they're away, and then those who have no file, not counting the files that the revision
adds or removes. Among equals, it goes to the one who objected first. An objector who rejoins the
review is an ordinary reviewer who hasn't approved, and doesn't get their old objections back.

The rule doesn't follow work into a file that the proposal already has, into a folder that the
objector doesn't maintain, or into a new proposal. An author may still remove a file for good, and a
file that a new table moves is placed without regard to objectors. An author can also move work from
one objector to another by copying a file, or by renaming it and asking for the other.

### Being away

Everyone starts as present, and says for themselves that they're away, in every project at once.
**Whenever the service places a file, for a proposal, a revision or a table, it passes over those who
are away,** even if they're already reviewers. If all who may review the file are away, it chooses
among them as usual. For a file that a revision adds, an objector who is away still comes before
everyone who isn't an objector.

Going away or coming back moves no file, and changes no turn, approval or time. Someone who's away
can still make any move. In `GET P` each reviewer has `away`, and in a project's list each proposal
has `waiting_on_away`, the names in its `waiting_on` who are away.

If a folder's only maintainer is away, its reviews wait until they act or the lead names another,
who can then take over.

### Handing over

A handover gives `to` every one of `from`'s files that the table lets `to` review, and `from` keeps
the rest. Its entry is by the sender, of kind `handover`, and shows `from` and `to`.

- `to` has to approve afresh, having seen that entry, which is the comment responsible for their
  review. Their own questions and objections stay open.
- If `from` keeps a file, they keep their approval, questions and objections.
- Otherwise they drop out, and `to` takes their place in their open questions and objections, and in
  the questions put to them. Each then works as if `to` had raised it or been asked it, though its
  entry is unchanged. A question between the two is dropped.
- If `from` is an objector, they stay one, and `to` counts as having objected at that entry, unless
  they were an objector already.
- Nobody else's approval changes, and each person keeps their own time.

A refused handover changes nothing. An unknown name is a 400, and then the first of these applies:

| Reply | When |
|-|-|
| 409 `finished` | It's merged or closed |
| 403 `not_yours_to_hand_over` | The sender isn't `from`, the lead, or `to` while `from` is away |
| 409 `nothing_to_hand_over` | No file would change hands, as when `to` is `from` or the author |
| 409 `away` | `to` is away |
| 409 `too_many_open` | Over 200 questions and objections are open, and `from` would drop out while one that they raised is open |

## Routes

Bodies are JSON, and a field with a `?` may be left out. `P` is `/projects/:project/proposals/:number`.
A list takes `limit`, and `from` with the previous page's `next`. A write may have an
`idempotency-key` header, which makes it safe to repeat.

| Route | Body | Who |
|-|-|-|
| `POST /join`, `POST /login` | `name`, `password` | Anyone. The reply has a bearer `token` |
| `POST /logout` | | Signed in |
| `GET /inbox` | | Signed in. It has their own turns, oldest first |
| `GET /away`, `PUT /away` | `away`, true or false, which is also the reply | Signed in. It's about themselves |
| `POST /projects` | `name` | Signed in. They become its lead |
| `GET /projects/:project` | | Signed in |
| `PUT /projects/:project/owners` | `owners`, each a `folder` (`src/net/` or `/`) and its `maintainers` | The lead |
| `POST /projects/:project/proposals` | `title`, `files`, `text?`, `reviewer?` | Signed in |
| `GET /projects/:project/proposals` | | Signed in. `?status=` is `open` (the default), `merged` or `closed` |
| `GET P`, `GET P/entries` | | Signed in |
| `POST P/comments` | `text` | Signed in |
| `POST P/questions` | `to`, `text` | The author or a reviewer, to another of them |
| `POST P/objections` | `text` | A reviewer |
| `POST P/answers` | `entry`, `text` | The one it's put to, or the one who raised it, to withdraw it |
| `POST P/approvals` | `seen`, the `last_entry` that they have read, and `text?` | A reviewer. It's refused if their files have changed since |
| `POST P/revisions` | `changed?` (edited or added files), `removed?`, `text?`, `reviewer?` | The author |
| `POST P/handovers` | `from`, `to`, `text?` | `from`, the lead, or `to` while `from` is away |
| `POST P/merge`, `POST P/close` | `text?` | The author, a reviewer or the lead |

`GET /healthz` says whether the server is up. NOTES.md has the limits and the smaller rules.

## How far it's checked

The proofs have these limits in common:
- The service never sees the code. A proposal's files, and what a revision changed, are whatever the
  author says they are.
- How a request is read and a reply is written is only tested. So is that each route passes the right
  sender, move, files and name to the code that follows a proposal.
- They don't rule out a request that fails with a 500, and they take the library's word for the store
  and for who is signed in.

**Proved of every proposal,** and checked again whenever a saved one is read from disk:
- A person's time runs exactly when it's their turn.
- The author isn't a reviewer.
- A merged proposal has every reviewer's approval, and no open question or objection.
- Whoever has an objection open is an objector, even in data that an older version saved.
- Nobody who has a file counts as having dropped out by a handover.

**Proved of the code that follows one proposal:**
- An open proposal is waiting on at least one person, and a finished one on nobody. The people and
  their tasks are exactly those listed under "Whose turn it is".
- Quotas aside, a move is accepted exactly when the rules allow it, and a refused one changes nothing.
  The reason that a refusal gives is only tested.
- A move opens and settles just the questions and objections that it should.
- Nobody can be crowded out of an open proposal. A reviewer who has no objection open can always
  object, and an author or reviewer who has no question open can always ask another of them.
- An approval is refused if the reviewer's files were revised, or they gained one, after the entry
  that they had seen. That this still holds for the other reviewers once a new table has moved
  someone's files is only tested.
- A revision cancels a reviewer's approval if it edits, adds or removes a file of theirs, and only
  then. The only other moves that cancel it are their own objection, a handover to them, and a
  handover of all their files.
- Each file goes to a maintainer of the nearest folder that has any besides the author, or else to
  the lead, and never to the author. That holds for objectors too.
- A file that a revision adds goes to an objector if one may review it, in the order given under
  "After an objection". That section also lists the ways in which an author can get around this.
- An objector who drops out by a handover counts as out until they have a file again, and nobody else
  does. Meanwhile a revision gives them no file that an objector who isn't out may review. If they're
  asked for and aren't away, they get the other new files that they may review.
- A revision never moves a file that the proposal already has, whoever it asks for.
- A handover changes files, approvals, questions, objections and objectors just as "Handing over" says.
- A new table moves only the files whose reviewer may no longer review them. It leaves an approval
  alone, unless its reviewer gains a file or is left with none.
- A person's time keeps pace with the clock during their turn, and stands still outside it. No move
  restarts a turn that goes on.
- A proposal is filed for the lists of just those whose turn it is. Fetching a page of a list from
  what's filed is only tested.
- An item in a list shows the person's oldest task, the comment recorded as responsible, and their
  time. When a review or a merge falls due, that comment is the entry that made it due. Which later
  entries take its place is only tested.

**Proved of every route and job,** including any that are added (src/proved_rules.stet, src/state.stet):
- Nothing is merged unless each file is approved by someone whom the project's table, as it is at
  that moment, lets review it. The exception is a file in the lead's own proposal that nobody else
  maintains.
- Only a person's own request makes a file count as approved by them. Unless a new table has moved a
  file, they lose that approval only in the ways given above.
- Whoever objects or takes over from an objector stays an objector, and nobody else becomes one. A
  new file that an objector may review never goes to someone who isn't one.
- Someone who's asked for, and isn't away, gets each new file that they may review, unless an
  objector may review it and they aren't one. An objector who has handed over is covered only by the
  list above. That asking has no other effect on who's chosen is only tested.
- Nobody who's away gains a file that someone present may review, unless they're an objector and the
  file is new. Going away or coming back changes no proposal.
- A handover settles no objection and gives no approval. It moves just those of `from`'s files that
  the table lets `to` review. A revision moves no file, and gives an objector who has handed over none
  that one who hasn't may review. If a new table has yet to reach the proposal, it's applied first,
  and each of those two steps is covered only by the list above.
- Nothing that's saved adds to anyone's time or takes any away. A comment, from anyone, changes no
  turn, approval or time.
- A proposal's author is the one who posted it, and nobody else takes a file out of it. It's never
  removed or reopened. A project is never removed, and keeps its lead.
- Only the lead changes a project, nobody writes in another's name or says whether another is away,
  no entry is changed or removed, and each change to a proposal has an entry. These are also checked
  on every write.
- A proposal's reviewers are ones that its project's table allows, when it's posted and after any
  move but a comment, whoever was asked for.
- A new table starts a pass over the project's open proposals. That the pass reaches them all is only
  tested.

**Checked as it runs:**
- The quotas on projects, entries, bytes and what tables add, on every write to a project. NOTES.md
  says what each counts and leaves out.
- That the chosen reviewers cover every file, each time that they're chosen.

**Only tested,** besides what's named above:
- Which maintainer gets a file, where the rules above leave a choice. That includes preferring the
  least busy, sparing an approval if someone else has to review anyway, and keeping the reviewers
  few. Nobody who's added is spare, but a smaller set may exist.
- The order of the objectors in older data.
- The size limits, and the count of the bytes that a person stores, with the replies that are kept for
  their keys.
- That a table counts for at least what it adds to proposals, and that what it adds gets nobody's
  proposal or move refused. The memory that indexes take was only measured by hand.
- That closing someone else's proposal isn't one of a person's 2,000 entries.
- What happens in races, crashes and disk faults.

The tests play random discussions of several proposals in two projects against a plain model of the
rules, and test/run.stet sends the built server its largest inputs.
