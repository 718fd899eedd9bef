# Notes

## Rules that must always hold
1. I get control at an earlier point only if every replayed reply matched the recorded one, apart from the text that I declared variable. If one didn't, I stay where I was.
2. Nothing that I do deletes or changes a branch, and attempts that were saved go on opening.
3. Files that the player changes along one branch never affect another branch, or my lesson.
4. A check says that a branch holds only if a fresh copy of the lesson has just told all of it again.
5. `check` never passes while a branch's answers can't all be given, unless I said that I meant it for that branch or one that replaced it.
6. Every line that fails the comparison is shown, and is part of its point's change. `accept` records nothing of a branch with a change that I didn't name.
7. A branch is only replaced once another, which has just held and takes its place, is saved.
8. A spare copy only saves time. It's checked like a fresh one, and I never get one from before an edit to anything that my lesson's folder leads to.
9. A reply only ends when the player has ended, has passed a limit, or is listening for an answer. One that's listening has to be surely waiting, silent, or at a prompt that I declared.
10. The prompt hides nothing. It and the sequences that are skipped in looking for it stay in the recorded reply, and are compared byte for byte.
11. A busy machine doesn't change what's recorded for a player that never pauses and stays within its limits. README.md gives the two exceptions: a timer's brief work, and work after the prompt.
12. `play` only ends when I quit, its input ends, a signal comes, or it says why it can't go on.

## Other rules

### Points and saved attempts
- Points are numbered from 0 in the order of recording. An answer that gets a matching reply leads to the existing point. A different reply, or a different opening, makes a new one.
- An answer is UTF-8, of at most 4,095 bytes (a terminal's limit), with no control character but tab.
- Where patterns overlap, the leftmost match wins, and then the first declared. A hole matches at least one byte.
- A lesson has one `play` session or `accept` at a time, but `check`, `diff` and `tree` can run beside it.
- A turn or a `:retake` that's interrupted isn't saved. Nor is any of an `accept` that stops while it's playing the lesson.
- A damaged journal, such as one that goes on from a point where the player had ended, is refused and left as it is.

### Retakes and consents
- A branch counts as retaken if one that holds was given all of its answers. But a branch that ends with a code other than 0, a signal or a limit only retakes one that had the same answers and ending, or one whose answers it took before it asked for more.
- `:retake POINT anyway` needs the last point of a branch. From then on, that branch also counts as retaken by any branch that holds and has exactly the answers and the ending of that retake. A retake that stops because the lesson can't be read or run saves no consent.
- A branch may have several consents. Each goes on counting, and none can be withdrawn. If I play on from its point, the longer branch has none.

### Changes
- `diff` gives each diverging branch that isn't retaken to a fresh copy, until its answers run out or the player ends. It prints each changed point once, in order of number, and counts a point as not reached if no copy reached it.
- Points have the same change if their `-` and `+` lines are the same as they're compared, and `diff` shows the later ones as `as point 1`. Lines that are only shown alike, as ESC and the text `<1b>` are, make different changes.
- In lines of difference, variable text is shown as its pattern. A hole's name that the player itself printed has its first brace doubled, as in `{{digits}`. Other braces are shown as they were printed.
- If copies disagree about a point, the lowest branch on which it changed decides what `diff` shows and what the point names. A branch whose own copy had another change there is kept, with `its retake doesn't hold`.
- `accept` finds the changes afresh. If `diff` wouldn't list a point that I name, even one that doesn't exist, it saves nothing, says that the first such point hasn't changed, and exits with 2.
- `accept` gives each branch that doesn't hold a line, and `changed too` names the branch's lowest point whose change I didn't name.
- A consent lets `accept` record a branch that now ends badly at its last answer, but not one whose answers can't all be given.
- In a session, `:diff` and `:accept` leave me at my point, with my copy.

### Replaced branches
- `accept` ends by replacing every branch that counts as retaken, even by hand or by a consent.
- A replaced branch isn't played, listed or counted by `check`, `diff` or `accept`, and retakes nothing. So `check` fails if the old text comes back.
- A hidden point is drawn if it's on the way to my current one. `:go` takes it, and a new point below it makes an ordinary branch. Typing a replaced branch's answers again doesn't bring it back.
- If a `:retake` or an accepted branch ends at a hidden point, the branches through it are brought back. But if none of them holds, `accept` brings none back, and says `its retake doesn't hold`.
- A branch that `accept` brings back is checked at once. If it diverges, it's treated like the others, after them. `accept all` names only the changes that `diff` would have shown, so one with another change is kept.
- Once a branch has been replaced, a `takeback` from before `accept` calls the saved attempts damaged.

### Edits and spares
- An edit, even to takeback.json, takes effect at the next `:back`, `:go`, `:retake`, `:check`, `:diff` or `:accept`. Until then the live copy keeps its files.
- Spares are retired by a new change time on a file or a folder that can be reached from the lesson's folder, by going into folders and along links, and on no other. Toward the 5,000 names, subfolders and the folders that they link to count too, but each only once.
- Spares are parked at the point before the current one, then at the nearest forks above it, and then at the other points above it. One that prints or ends while it's parked is dropped.

### Where a reply ends
- A listening player is judged by silence while it has a timeout, a timerfd, a socket, another terminal, or another thread or process at work. So it is while its terminal has input that it hasn't read, or can't be opened by others. A read has the terminal's own timeout if `stty time` is above 0, with `-icanon` and a `min` other than 1.
- While one of a player's threads is running or is waiting to, only the processor time that the player gets counts toward `quiet_ms`. If that takes it to `timeout_seconds`, and it has been silent for `quiet_ms` by the clock, its reply ends there as asking.
- A reply that passes `timeout_seconds` or `max_reply_bytes` is recorded as ending that way.
- What the player prints while it's waiting is shown at once and recorded as the start of its next reply, with a warning that the turn may not replay.
- The processes that a player leaves behind when it exits have `quiet_ms` to finish, and are then killed. What they print is part of its last reply. So that they last that long, a player starts with SIGHUP ignored, as under nohup.

### The prompt
- A prompt has no holes, and applies to every copy. The control characters that it can't have are U+0000 to U+001F and U+007F to U+009F.
- It's looked for at the end of what the player has printed since its last answer, before `<copy>` is put for its folder. It may be the end of a longer line. It ends nothing if anything follows it, even a line break, or if the reply is so far only the answer's echo, or the start of that.
- Sequences are skipped in looking for it. Each is ESC, `[`, and everything up to the next byte from `@` to `~`, with that byte. A prompt that's inside or before an unfinished sequence ends nothing.
- If a part of the player is still at work after its prompt, the reply waits until all are asleep, until `quiet_ms` after the last output, or until `timeout_seconds`, whichever is first. It then ends as asking.

### Copies
- A copy has all of the lesson but .takeback/, with the same permissions, times of modification and hard links. A link into the lesson leads into the copy, and a link out of it leads where it did, even if there's nothing there yet. One that neither enters nor leaves the lesson keeps its text.
- A lesson with a pipe, a socket or a device in it is refused, and so is one that contains `TMPDIR`.
- Every copy gets a terminal of 80 by 24 with `TERM=xterm`, and an empty home.
- A confined player can't create, write, rename or remove a file outside its copy, or change one's mode, owner, times or attributes, and gets "Permission denied". It may still write to /dev/null, /dev/zero, terminals and sound devices. It can't gain privileges, a 32-bit program in it is killed, and system calls that are newer than Linux 6.17 fail as unknown.
