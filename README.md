# Whose Turn to Reply

Open source maintainers drown in notifications about discussions that need nothing from them. This
HTTP service shows each person only the reviews where the next move is theirs.

A contributor posts a proposal with the files that it touches. The service picks a few reviewers from
the project's ownership table, which maps folders to maintainers. It then follows the questions,
objections, approvals and revisions, to say whose turn it is and how long they have kept others
waiting. It never sees the code, so it takes the author's word for which files have changed.

## Running it

    stet build
    tmp/main

It listens on 127.0.0.1:8080 and keeps its data in data/. `HOST`, `PORT` and `DATA` change those.
Run the rest in another terminal. Ann sets up a project, which makes her its lead. Zed sends it a
proposal, and she asks him a question:

    join() {
      curl -s 127.0.0.1:8080/join --json '{"name": "'$1'", "password": "a long password"}' |
        sed 's/.*"token":"\([^"]*\)".*/\1/'
    }
    api() { token=$1 route=$2; shift 2; curl -s -w '\n' --oauth2-bearer $token 127.0.0.1:8080$route "$@"; }
    ann=$(join ann) zed=$(join zed)

    api $ann /projects --json '{"name": "kite"}'
    api $ann /projects/kite/owners -X PUT --json '{"owners": [{"folder": "net/", "maintainers": ["ann"]}]}'
    api $zed /projects/kite/proposals --json '{"title": "Retry lookups", "files": ["net/dns.c"]}'
    api $ann /projects/kite/proposals/1/questions --json '{"to": "zed", "text": "Why three tries?"}'
    api $ann /inbox
    api $zed /inbox

Ann's list is now empty, and Zed's has her question. Each step of a discussion is a numbered *entry*,
and the proposal itself is the first.

    {"items": [{"project": "kite", "number": 1, "title": "Retry lookups", "task": "answer_question",
      "comment": {"entry": 2, "by": "ann", "at": "…", "kind": "question", "text": "Why three tries?"},
      "other_duties": 0, "last_entry": 2, "since": "…", "this_turn_seconds": 0, "total_seconds": 0}],
     "next": null}

Zed answers that entry. Ann approves, saying which entry she has read up to, and Zed records the merge:

    api $zed /projects/kite/proposals/1/answers --json '{"entry": 2, "text": "Two often fail."}'
    api $ann /projects/kite/proposals/1/approvals --json '{"seen": 3}'
    api $zed /projects/kite/proposals/1/merge --json '{}'

Each reply says whose turn it has become:

    {"entry":3,"status":"open","waiting_on":["ann"]}
    {"entry":4,"status":"open","waiting_on":["zed"]}
    {"entry":5,"status":"merged","waiting_on":[]}

## Whose turn it is

Each file goes to one maintainer of the nearest folder that has any besides the author, or else to
the project's lead. The service prefers people who cover many files, and then the least busy.
[Who gets a file](#who-gets-a-file) has the finer points.

An open proposal can be waiting on several people at once:

| It's your turn to | If |
|-|-|
| `review` | You're a reviewer, you haven't approved, and no question or objection of yours is open |
| `answer_question` | A question to you is open |
| `address_objection` | You're the author, an objection is open, and you have no open question for the one who made it |
| `merge` | You're the author, every reviewer has approved, and no question or objection is open |

An answer settles one question or objection. A reviewer's objections are also settled when they
approve, or when a revision changes their files. A plain comment never passes the turn.

## Routes

Bodies are JSON, and a field with a `?` may be left out. `P` is `/projects/:project/proposals/:number`.
A list takes `limit`, and `from` with the previous page's `next`. A write may have an
`idempotency-key` header, which makes it safe to repeat.

| Route | Body | Who |
|-|-|-|
| `POST /join`, `POST /login` | `name`, `password` | Anyone. The reply has a bearer `token` |
| `POST /logout` | | Signed in |
| `GET /inbox` | | Signed in. It has their own turns, oldest first |
| `GET /away`, `PUT /away` | `away`, true or false, which is also the reply | Signed in. It's about themselves |
| `POST /projects` | `name` | Signed in. They become its lead |
| `GET /projects/:project` | | Signed in |
| `PUT /projects/:project/owners` | `owners`, each a `folder` (`src/net/` or `/`) and its `maintainers` | The lead |
| `POST /projects/:project/proposals` | `title`, `files`, `text?`, `reviewer?` | Signed in |
| `GET /projects/:project/proposals` | | Signed in. `?status=` is `open` (the default), `merged` or `closed` |
| `GET P`, `GET P/entries` | | Signed in |
| `POST P/comments` | `text` | Signed in |
| `POST P/questions` | `to`, `text` | The author or a reviewer, to another of them |
| `POST P/objections` | `text` | A reviewer |
| `POST P/answers` | `entry`, `text` | The one it's put to, or the one who raised it, to withdraw it |
| `POST P/approvals` | `seen`, the `last_entry` that they have read, and `text?` | A reviewer. It's refused if their files have changed since |
| `POST P/revisions` | `changed?` (edited or added files), `removed?`, `text?`, `reviewer?` | The author |
| `POST P/handovers` | `from`, `to`, `text?` | `from`, the lead, or `to` while `from` is away |
| `POST P/merge`, `POST P/close` | `text?` | The author, a reviewer or the lead |

`GET /healthz` says whether the server is up. NOTES.md has the limits and the smaller rules.

## Before you let others reach it

- **Signing up is open to all.** Quotas are per account, so many accounts can still fill a
  maintainer's list, or the server's memory. Once that's full, everyone's writes get 507.
- **A name proves nothing about who holds it.** Whoever asks first gets it, even if it's an e-mail
  address or looks like another's. A lead should check with a person before naming them.
- **Keep backups of data/.** An older version may refuse what a newer one has saved. And if the
  journal file is cut short after a crash, the server starts without the lost changes, and its log
  may understate the loss.

## How far it's checked

A proof covers every input, but takes the library's word for the store and for who is signed in. It
doesn't rule out a request that fails with a 500.

**These are proved of every route and job,** including any that are added later:
- A person's time runs exactly during their turn, and no change adds to it or takes any away. A
  comment, from anyone, changes no turn, approval or time.
- Nothing is merged with a question or objection open, or until each file is approved by someone whom
  the table then lets review it, if there is anyone. The author is never a reviewer.
- Only a person's own request gives their approval, writes in their name or says that they're away.
  Only the author takes a file out of a proposal, and only the lead changes a project.
- Each change to a proposal has an entry. No entry is changed, no entry, proposal or project is
  removed, and no proposal is reopened.
- Whoever objects or takes over from an objector stays an objector, and nobody else becomes one.
- A file goes only to someone whom the table lets review it. If it's new and an objector may review
  it, it goes to an objector. Otherwise it goes to someone who's away only if all who may review it are.
- Someone who's asked for and is present gets each new file that they may review, unless an objector
  who's ahead of them may review it. If they have handed over, and a new table has yet to reach the
  proposal, this proof counts every other objector as ahead of them.
- Going away or coming back changes no proposal.

**These are proved of the code that follows one proposal,** which the routes call:
- An open proposal is waiting on at least one person, and a finished one on nobody. The people and
  their tasks are exactly those under "Whose turn it is". It's filed for just their lists, where it
  shows their oldest task and their time.
- Quotas aside, a move is accepted exactly when the rules allow it, and a refused one changes nothing.
  It opens and settles just the questions and objections that it should, and other people's can't
  crowd out a reviewer's own.
- A revision cancels a reviewer's approval if it edits, adds or removes a file of theirs, and only
  then. Approving again takes having seen it. The only other moves that cancel an approval are the
  reviewer's own objection, and a handover to them or of all their files.
- A revision moves no file that's already there. Objectors get its new files in the order under
  "After an objection", and a handover changes files, approvals, questions and objections as "Handing
  over" says.
- A new table moves only the files whose reviewer may no longer review them. It leaves an approval
  alone, unless its reviewer gains a file or is left with none.

**Two things are checked as it runs.** Each write to a project is checked against the quotas, and each
choice of reviewers is checked to cover every file.

**These are only tested:**
- Requests are read correctly and passed on with the right sender, move, files and name. Replies, the
  pages of a list and the reason for a refusal are right.
- Where the rules leave a choice of reviewers, the service prefers the least busy, spares approvals,
  and adds nobody who's spare, though a smaller set may exist. Asking for someone has no other effect.
- The comment that's shown for a review or a merge is still the right one after later entries.
- A new table reaches every open proposal. Once it has moved someone's files, the other reviewers
  still can't approve without having seen the last change to their own.
- The size limits hold, and the quotas count what NOTES.md says. What a table adds gets nobody's
  proposal or move refused. The memory that indexes take was only measured by hand.
- Objectors keep their order in older data, and the service copes with races, crashes and disk faults.

The tests also play random discussions against a plain model of the rules, and send the built server
its largest inputs. `stet prove` checks the proofs, and `stet test --scripts` runs the tests.

## Who gets a file

Four things change the usual choice of a reviewer. Each is described below.

### Asking for a reviewer

A proposal or a revision may have a `reviewer`, which is one person's name. **They get each file that
the request adds, if the table lets them review it,** however busy they are, and even if that adds a
reviewer or costs them their approval. In a new proposal, every file counts as added. The other new
files are placed as usual, and those that the proposal already has stay where they are.

- **Asking can't get around an objection.** A file that an objector may review goes to the person
  who's asked for only if they're an objector too. Nor can asking undo a handover.
- If the person is away, or may review none of the added files, the files are placed as if no name
  had been given. That includes an author who names themselves, and it isn't an error.
- The name counts for that request alone. Later revisions and tables take no notice of it.
- An unknown name is a 400, and nothing is saved. A revision that has a name and no files is refused
  as `nothing_changed`.
- In `GET P/entries`, the request's entry shows `reviewer`, whether or not they got a file. Other
  entries don't have that field.

An author can replace a reviewer who hasn't objected, by removing their files and adding them again
with another's name. That drops the reviewer's open questions.

### After an objection

An *objector* is anyone who has ever objected to the proposal, even if that's settled or withdrawn,
or they have since approved or dropped out. The service can't tell a renamed file from a new one, so
**a file that a revision adds goes to an objector, if the table lets one review it.** That comes
before every other preference, even if it adds a reviewer or costs the objector their approval.

An objector who dropped out by a handover comes after every objector who didn't, even if they're asked
for or the others are away. That lasts until they have a file again, judged before the revision.

Apart from that, objectors who aren't away come first. Then comes the one whom the revision asks
for, unless they're away, and then those who have no file, not counting the files that the revision
adds or removes. Among equals, it goes to the one who objected first. An objector who rejoins the
review is an ordinary reviewer who hasn't approved, and doesn't get their old objections back.

The rule doesn't follow work into a file that the proposal already has, into a folder that the
objector doesn't maintain, or into a new proposal. In those ways an author can shed an objector, who
can't object again without being a reviewer. An author may also remove a file for good, or move work
from one objector to another by copying a file, or by renaming it and asking for the other. A file
that a new table moves is placed without regard to objectors.

### Being away

Everyone starts as present, and says for themselves that they're away, in every project at once.
**Whenever the service places a file, for a proposal, a revision or a table, it passes over those who
are away,** even if they're already reviewers. If all who may review the file are away, it chooses
among them as usual. For a file that a revision adds, an objector who is away still comes before
everyone who isn't an objector.

Going away or coming back moves no file, and changes no turn, approval or time. Someone who's away
can still make any move. In `GET P` each reviewer has `away`, and in a project's list each proposal
has `waiting_on_away`, the names in its `waiting_on` who are away.

If a folder's only maintainer is away, its reviews wait until they act or the lead names another,
who can then take over. A maintainer needs nobody's consent to take over from someone who's away,
even an objector. If they take all of that person's files, their approval settles the objections.

### Handing over

A handover gives `to` every one of `from`'s files that the table lets `to` review, and `from` keeps
the rest. Its entry is by the sender, of kind `handover`, and shows `from` and `to`.

- `to` has to approve afresh, having seen that entry, which is the comment responsible for their
  review. Their own questions and objections stay open.
- If `from` keeps a file, they keep their approval, questions and objections.
- Otherwise they drop out, and `to` takes their place in their open questions and objections, and in
  the questions put to them. Each then works as if `to` had raised it or been asked it, though its
  entry is unchanged. A question between the two is dropped.
- If `from` is an objector, they stay one, and `to` counts as having objected at that entry, unless
  they were an objector already.
- Nobody else's approval changes, and each person keeps their own time.

A refused handover changes nothing. An unknown name is a 400, and then the first of these applies,
even to the lead:

| Reply | When |
|-|-|
| 409 `finished` | It's merged or closed |
| 403 `not_yours_to_hand_over` | The sender isn't `from`, the lead, or `to` while `from` is away |
| 409 `nothing_to_hand_over` | No file would change hands, as when `to` is `from` or the author |
| 409 `away` | `to` is away |
| 409 `too_many_open` | Over 200 questions and objections are open, and `from` would drop out while one that they raised is open |
