# Notes

## Open questions
- SPEC.md doesn't say what becomes of a branch that an edit has broken. It's kept as it was recorded, and the edited lesson's replies make a new branch beside it.

## Rules that must always hold
1. I get control at an earlier point only if every replayed reply matched the recorded one, apart from the text that I declared variable. If one didn't, I stay where I was.
2. Going back never deletes or changes a branch, and nor does anything else that I do.
3. Files that the player changes along one branch never affect another branch, or my lesson.
4. A check says that a branch holds only if a fresh copy of the lesson has just told all of it again.
5. A spare copy only saves time. It's checked like a fresh one, and I never get one from before I edited the lesson.
6. A reply ends where the player asks for an answer, and not where it pauses.
