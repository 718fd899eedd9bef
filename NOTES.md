# Notes

## Rules that must always hold
1. I get control at an earlier point only if every replayed reply matched the recorded one, apart from the text that I declared variable. If one didn't, I stay where I was.
2. Going back never deletes or changes a branch, and nor does anything else that I do.
3. Files that the player changes along one branch never affect another branch, or my lesson.
4. A check says that a branch holds only if a fresh copy of the lesson has just told all of it again.
5. A spare copy only saves time. It's checked like a fresh one, and I never get one from before an edit to anything that my lesson's folder leads to.
6. A reply doesn't end until the player is listening for an answer, has ended, or has passed a limit.
7. `check` never passes while a branch's answers can't all be given, unless I said that I meant it for that branch or one that replaced it.
8. `accept` records nothing of a branch with a change that I didn't name.
9. A branch is only replaced once another, which has just held and takes its place, is saved. Nothing is deleted, and saved attempts still open.
10. A lesson with no prompt has its replies ended only by a sure wait, silence, the player's end or a limit.
11. The prompt hides nothing. It and the sequences that are skipped in looking for it stay in the recorded reply, and are compared byte for byte.
12. A busy machine doesn't change what's recorded for a player that never pauses, has no timer that does work, and stays within its limits.
13. `play` only ends when I quit, its input ends, a signal comes, or it says why it can't go on.
14. Every line that fails the comparison is shown as a difference, and counts as part of its point's change.

## Other rules
- Points are numbered from 0 in the order of recording, and a branch is named by its last point.
- An answer that gets a matching reply leads to the existing point. A different reply, or a different opening, makes a new one.
- A branch counts as retaken if one that holds was given all of its answers. But a branch that ends with a code other than 0, a signal or a limit only retakes one that had the same answers and ending, or one whose answers it took before it asked for more.
- A branch may have several consents from `:retake POINT anyway`, and each goes on counting. None can be withdrawn. If I play on from its point, the longer branch has none. A retake that stops because the lesson can't be read or run saves none.
- Lines that fail the comparison may still be shown alike, as ESC and the text `<1b>` are. They're shown as a difference, and changes that only look alike aren't the same change.
- `diff` counts a point as not reached if no copy reached it.
- If copies disagree about a point, naming it names the change that `diff` shows. A branch whose own copy had another change there isn't recorded, and its reason is `its retake doesn't hold`.
- A consent lets `accept` record a branch that now ends badly at its last answer, but not one whose answers can't all be given. That one is still replaced once a branch like its consent's retake holds.
- `accept` says that a point hasn't changed if `diff` wouldn't list it, even if there's no such point. If there are several, it names the first that I gave.
- `accept all` names only the changes that `diff` would show. A branch that it brings back with another change is kept, with `point 3 changed too`, and the next `diff` shows why.
- If a retake ends in the middle of hidden branches and none of those holds, `accept` says `its retake doesn't hold`, and brings none back. `:retake` does bring them back.
- A branch that `accept` brings back is checked at once. If it diverges, it's treated like the others, after them.
- Typing a replaced branch's answers again doesn't bring it back.
- An edit, even to takeback.json, takes effect at the next `:back`, `:go`, `:retake`, `:check`, `:diff` or `:accept`. Until then the live copy keeps its files. An edit to anything that can be reached from the lesson's folder, by going into folders and along links, retires the spares. So does one that has been undone, as long as it leaves a new change time on a file or a folder that can be reached. An edit to any other file doesn't.
- Spares are parked at the point before the current one, then at the nearest forks above it, and then at the other points above it. One that prints or ends while it's parked is dropped.
- What the player prints while it's waiting is shown at once and recorded as the start of its next reply, with a warning that the turn may not replay.
- A prompt only takes the place of the silence. A player that prints it and then sleeps, computes or exits without listening is still replying.
- The prompt is looked for in what the player has printed since its last answer, before `<copy>` is put for its folder. So one that it printed unasked doesn't end its next reply. Nor does one that's inside or before a sequence whose last byte hasn't come.
- A part of a player that's still at work after its prompt is waited for until `quiet_ms` after the last output, or until `timeout_seconds` if that's sooner. Either way the reply ends as asking. That's by the clock, so on a busy machine it's one of the limits in rule 12.
- The echo of an answer is never taken for the prompt. So a reply that's so far only the answer, or the start of it, ends as it would with no prompt.
- The control characters that a prompt can't have are U+0000 to U+001F, which include tab, and U+007F to U+009F.
- A read has the terminal's own timeout if `stty time` is above 0, with `-icanon` and a `min` other than 1.
- A player is judged by silence while its terminal has input that it hasn't read, or can't be opened by others.
- While one of a player's threads is running or is waiting to, only the processor time that the player gets counts toward `quiet_ms`. If that takes it to `timeout_seconds`, and it has been silent for `quiet_ms` by the clock, its reply ends there as asking.
- The processes that a player leaves behind when it exits have `quiet_ms` to finish, and are then killed. What they print is part of its last reply. So that they last that long, a player starts with SIGHUP ignored, as under nohup.
- An answer is UTF-8, of at most 4,095 bytes (a terminal's limit), with no control character but tab.
- The path of a copy's own folder is recorded as `<copy>`, so it needn't be declared variable.
- Where patterns overlap, the leftmost match wins, and then the first declared. A hole matches at least one byte.
- Every copy gets a terminal of 80 by 24 with `TERM=xterm`, and an empty home. While it's confined, it can't gain privileges, a 32-bit program in it is killed, and system calls that are newer than Linux 6.17 fail as unknown.
- A confined player's change to a file outside its copy fails with "Permission denied". It may still write to /dev/null, /dev/zero, terminals and sound devices.
- A copy has all of the lesson but .takeback/, with the same permissions, times of modification and hard links. A link into the lesson leads into the copy, and a link out of it leads where it did, even if there's nothing there yet. One that neither enters nor leaves the lesson keeps its text. A lesson with a pipe, a socket or a device in it is refused, and so is one that contains `TMPDIR`.
- A lesson has one `play` session or `accept` at a time, but `check`, `diff` and `tree` can run beside it.
- A turn is on the disk before the next line is read. A turn or a `:retake` that's interrupted isn't saved. Nor is any of an `accept` that stops while it's playing the lesson. A damaged journal, such as one that goes on from a point where the player had ended, is refused and left as it is, apart from a torn last line, which is dropped.
- SIGKILL ends the players too, but leaves their copies in `TMPDIR`.
