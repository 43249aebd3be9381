# Notes

## Open questions about the spec
- **Who has the last move?** Once all have approved, it's the author's turn to merge. Their
  reviewers and the project's lead may record the merge too.
- **Which are a reviewer's files, if a folder has several maintainers?** Each file is given to one
  reviewer, and theirs are the ones that they were given.
- **Who is a bystander?** Anyone but the author and the chosen reviewers, even a maintainer of the
  same folder. A bystander can comment, but can't ask, object or approve.
- **How does the service know what a revision changed?** The author lists the files. The service
  never sees the code, so it takes their word.

## Rules that must always hold
1. An open proposal is always waiting on somebody by name, and a finished one on nobody.
2. My list has every proposal where the next move is mine, and no others.
3. A revision cancels my approval if it changes one of my files, and only then.
4. My waiting time builds up only during my own turn, and nothing takes away what has built up.
5. A bystander's comment changes nobody's turn and nobody's time.
6. Nothing is merged until each file is approved by one of its maintainers, as it is now. I never
   review my own work.
7. Nobody speaks in my name, and what was said is never changed or lost.
