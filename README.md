# Take Back That Answer

`takeback` adds undo and branching to a console lesson that can only go forward. It runs the lesson's player on a pseudo-terminal, and keeps every attempt as a tree of answers and replies. To go back, it starts a fresh copy from clean files, quietly replays the earlier answers, and checks that the copy tells the same story.

It needs Linux 6.2 or later, on x86-64 or ARM64 (only x86-64 has been tried). Build it with `stet release -o out/takeback`, which needs a C compiler, and keep the folder out/ together.

## Try it

    out/takeback play examples/cafe

Type your answers. A line that starts with a colon is a command:

    It's 09:41:07 in a café in Lyon.
    Bonjour ! Un thé ou un café ?
    > thé
    Avec du lait ?
    > oui
    Voilà : un thé+un supplément. Merci !
    [takeback] point 2: the player finished
    takeback> :back 2
    [takeback] you're at point 0, the opening
    It's 09:41:09 in a café in Lyon.
    Bonjour ! Un thé ou un café ?
    > café
    Avec du sucre ?
    > :quit

| Command | What it does |
|-|-|
| `:back [COUNT]` | Takes back the last answer, or that many |
| `:go POINT` | Goes to a point, on any branch |
| `:tree` | Lists the points that aren't hidden. `takeback tree LESSON` does too |
| `:tree all` | Lists every point. `takeback tree LESSON --all` does too |
| `:check` | Shows which branches still hold. `takeback check LESSON` does too |
| `:diff` | Shows every change on the branches that diverge. `takeback diff LESSON` does too |
| `:accept POINT...`, `:accept all` | Records those points' changes, or all of them, on every branch, and replaces the old branches. `takeback accept LESSON POINT...` does too |
| `:retake [POINT]` | Gives a point's answers to the edited lesson, and records what it says now as a new branch |
| `:retake POINT anyway` | Does the same for the last point of a branch, and saves your consent to what happens |
| `:spares` | Lists the points where spare copies are parked |
| `:help`, `:quit` | Ctrl-D and Ctrl-C quit too |

To start an answer with a colon, type two. Now change `lait` to `citron` in examples/cafe/cafe.sh:

    $ out/takeback check examples/cafe
    branch 2 ("thé" "oui") diverges at point 1, after "thé"
        thé
      - Avec du lait ?
      + Avec du citron ?
        >
    branch 3 ("café") holds
    1 holding, 1 diverging, 0 retaken

`check` exits with 1 if a branch diverges and hasn't been retaken. Every command exits with 2 if it can't do its job, as `check` does if there are no attempts.

A branch is retaken once one that holds has been given all of its answers, unless the last of them now ends the lesson badly. If you meant to end it like that, or sooner, say so with `:retake POINT anyway`. From then on, the branch that ends at POINT also counts as retaken by any branch that holds and has exactly the answers and the ending that this retake had. The consent is for that branch alone, and counts for nothing while no such branch holds.

A branch that an edit has broken is kept as it was recorded, and the edited lesson's replies make a new one beside it. Nothing deletes a branch, so a tree only grows.

## Seeing and accepting changes

`check` stops at a branch's first difference, so a mended typo can hide a break further down. `diff` doesn't:

    $ out/takeback diff examples/cafe
    point 1, after "thé"
        thé
      - Avec du lait ?
      + Avec du citron ?
        >
    1 changed, 0 not reached
    $ out/takeback accept examples/cafe 1
    branch 2 ("thé" "oui") is replaced by branch 5
    1 replaced, 0 kept

**`diff`** takes the branches that `check` counts as diverging, and gives each one's answers to a fresh copy, until they run out or the player ends. It prints each point whose reply fails the comparison once, in order of number. If copies disagree, the lowest branch on which the point changed decides. Points have the same change if their `-` and `+` lines are the same, and the later ones get just a line, such as `point 4, after "coffee": as point 1`. The last line counts those branches' points. It saves nothing, and exits with 1 if any point changed.

In lines of difference, variable text is shown as its pattern. A hole's name that the player itself printed has its first brace doubled, as in `- Code: {digits}` and `+ Code: {{digits}`. Other braces are shown as they were printed.

**`accept`** finds the changes afresh. Each POINT names its change, wherever the same one occurs, and `all` names every change. If a POINT hasn't changed, it saves nothing and exits with 2, as it does while the lesson is being played. It records each diverging branch as `:retake` would, but nothing of one that has any of these reasons:

1. `point 3 changed too`: that's its lowest point whose change you didn't name.
2. `it needs :retake 3 anyway`: its answers can't all be given, or it now ends too badly to count as retaken.
3. `its retake doesn't hold`, as when a second fresh copy tells another story.

Then every branch that counts as retaken, even by hand or by a consent, is saved as replaced. Each branch that doesn't hold gets a line, with the branch that replaced it, or the first reason for which it's kept. It exits with 1 if any is kept. In a session, `:diff` and `:accept` print the same, and leave you at your point with your copy.

**A replaced branch** isn't played, listed or counted by `check`, `diff` or `accept`, and retakes nothing. So `check` fails if the old text comes back. A point that only replaced branches go through is hidden, and trees are drawn without it, unless it's on the way to your current point. `:go` still takes a hidden point, and a new point below one makes an ordinary branch. If an accepted branch or a `:retake` ends at a hidden point, the branches through it are no longer replaced. Once a branch has been replaced, a `takeback` from before `accept` calls the saved attempts damaged.

## Your own lesson

A lesson is a folder with a takeback.json in it. Its attempts are saved beside that, in .takeback/. Only `player` is required:

| Setting | Default | Meaning |
|-|-|-|
| `player` | | The program and its arguments. It starts in a copy of the folder, so name the lesson's files by relative paths |
| `variable` | `[]` | Patterns for the text that may differ between runs |
| `spares` | 3 | How many spare copies to park |
| `prompt` | `null` | Fixed text, such as `"> "`, that ends a reply with no wait for silence |
| `quiet_ms` | 300 | The silence that ends a reply, if it's unclear whether the player is waiting. Processes that outlive the player get this long to finish |
| `timeout_seconds` | 30 | The longest that a reply may take, before the player is stopped |
| `max_reply_bytes` | 1048576 | The most that a reply may hold, before the player is stopped |
| `confine` | `true` | Whether the kernel keeps the player from changing files outside its copy |

**Several copies run at once.** Even with no spares, your copy stays until the one that replaces it has been checked. So a player that needs something to itself, such as a fixed network port, can be checked by `takeback check`, but can't go back while it's running. A `:retake` would record the new copy's complaint as a branch.

**Spares** are retired by an edit to any file that can be reached through the lesson's folder, even in a linked one. So that looking for edits is quick, a lesson only has spares while the outside folders that its links lead to can all be listed, and hold at most 5,000 names in all. That includes their subfolders, and those that they link to. A folder counts once, so a link that loops does no harm. An edit that you've undone is missed if it leaves no trace on what can be reached, as when you point an outside link elsewhere and then back.

Spares don't expire, so a player that times its answers counts the time that one was parked. Nor is an edit noticed in a player that's installed elsewhere. Set `"spares": 0` for a lesson that times its answers, or while you're editing such a player.

**Variable text.** A pattern is fixed text with holes, and matches anywhere in a line. `{digits}` stands for digits, `{word}` for anything but a space, and `{text}` for anything. A hole stops as soon as the rest of the pattern fits, or takes all that it can if it comes last. So for "took 1.25s.", write `took {word}s.`, since `took {word}.` would stop at the first dot. Write `{{` for a brace. Everything else has to match byte for byte, including colors and how the player ended.

**Where a reply ends.** No prompt has to be declared. `takeback` asks the kernel what each of the player's threads is blocked on, so a pause doesn't end a reply. But a player that listens to the terminal while it also has a timeout (even the terminal's own, from `stty time`), a timerfd, a socket, another terminal, or another thread or process at work is judged by silence. If it pauses like that, as a Node player may with readline open, set `quiet_ms` above its longest pause, and below `timeout_seconds`, and declare its prompt so that you needn't wait that long. Time that it spends waiting for a processor isn't silence, so on a busy machine a reply may take longer to end. A timer that sends a signal, such as `alarm`, can't be seen, so a player that reads while one is running counts as waiting. Silence alone ends no reply, so a player that only glances at the terminal between sleeps is stopped for taking too long. A reply that passes `timeout_seconds` or `max_reply_bytes` is recorded as ending that way. Answers are whole lines, so full-screen players aren't supported.

**The prompt.** With `"prompt": "> "`, a reply is over as soon as it ends with that text and the player is listening, with no wait for silence. That goes for every copy, including spares and those of `check`, `diff` and `accept`.
- If another thread or process of the player is still at work after the prompt, the reply waits until they're all asleep, so that it has what they print. It waits for no more than `quiet_ms` after the player's last output. A timer that fires thousands of times a second may count as work.
- It's fixed text, with no holes, and may be the end of a longer line, such as `Name> `. It can't be empty, or have a control character in it.
- Sequences that set colors or move the cursor are skipped in looking for it. Each is ESC, `[`, and everything up to the next byte from `@` to `~`, with that byte. They and the prompt stay in the recorded reply, and are compared like the rest of it.
- A prompt with anything else after it, even a line break, ends nothing, and nor does one in the echo of your answer. A reply that doesn't end with the prompt ends as it would without one, so keep `quiet_ms` above the player's longest pause.
- Choose text that the player never pauses after while it's listening. That would end the reply whatever `quiet_ms` is, and the rest would come unasked.

**Files.** Each copy has its own lesson folder, `HOME` and `TMPDIR`, and can't create, write, rename or remove a file anywhere else, or change one's mode, owner, times or attributes. Even /tmp and /dev/shm are closed to it, and Python's multiprocessing needs the latter. That doesn't cover what a server or another program saves for it. Nor is it a defense against a hostile player, which could swap a link while its `chmod` is being checked, or set an attribute through io_uring, which isn't refused. Rarely, a `chmod` or a `touch` fails with EINTR, if a signal arrives while it's being checked (4 calls in 50,000, at 100 signals a second). With `"confine": false`, whatever a player changes outside its copy is shared by all branches. You need that on older kernels, for a player that uses /dev/shm, and in a container that has a seccomp listener of its own.

## Limits

- A timer's brief work counts as activity, and it's seen more often on a busy machine. So a silent player whose timer ticks many times within `quiet_ms` may be stopped for taking too long, unless you declare its prompt.
- Time for which `takeback` is suspended, as by Ctrl-Z, counts toward `timeout_seconds`.

## What's proved, and what's only tested

The proofs cover calls that return, so they don't rule out a hang or a panic. They assume that the C in src/kernel.c and src/warden.c behaves. Reading your settings from takeback.json is only tested.

The proofs take each reply as it was heard, and it isn't proved that the player had finished it. If a reply is ended too soon, an unchanged lesson may diverge, and a change in the rest of a branch's last reply is missed. That can happen if a listening player pauses for `quiet_ms` or after its prompt, or has a timer that sends a signal.

**Going back**
- Proved: `:back` tries for the point that many answers above yours, and `:go` for the point that you named. If that succeeds, the copy that has control has given every turn on the way there, and each passed the comparison with the recorded one. Otherwise you keep your point and your copy.
- Proved: a point that exists is only refused if the lesson can't be read or run, a signal comes, or a fresh copy fails the comparison when it's given the recorded answers. You're told the first point at which it failed.
- Only tested: reading a typed line as a command, and what's printed.

**The comparison**
- Proved: it requires the same answer, the same ending, and texts that differ only in what fills the holes of your patterns, as you wrote them. It never hides a line that was added or lost, or a change to a reply in which no pattern occurs. It accepts an identical turn.
- Only tested, against a slow model: where each hole stops, and which match wins where several overlap. Those decide whether texts that differ only in their holes are accepted.

**Checking**
- Proved: a check covers every branch that isn't replaced, and the rest of this list is about those. A branch only holds if a fresh copy has just told all of it again. If it diverges, you get the first point on it where a fresh copy failed the comparison.
- Proved: `check` exits with 0 only if every branch holds or was retaken, by the rule in NOTES.md or by a consent, and with 1 only if some branch is neither. It only passes if the lesson has just taken all of each branch's answers, apart from the branches with a consent. It never passes unless some branch holds. Playing on from a retake doesn't undo it, as long as the longer branch holds.
- Proved: a command only records a consent if it's `:retake POINT anyway`, for a POINT that ends a branch, and its retake got to its end. The consent is for that branch and that retake.
- Only tested: that `:retake` gives the point's answers, the wording of the report, and that `check` exits with 2 only when it can't do its job.

**Seeing and accepting changes**
- Proved: each branch that's played for `diff` or `accept` is given its answers in order, for as long as the player asks. The points that are found to have changed are exactly those whose replies fail the comparison.
- Proved: `accept` only records what a copy said if you named each of its changes. Changes are told apart by their `-` and `+` lines. Working those out is only tested, against the comparison: that they have every line which fails it, and that changes which only look alike are told apart.
- Proved: `accept` only replaces a branch by one that counts as its retake, and that has just held in a fresh copy. It removes no point and gives no consent. `:diff` and `:accept` keep your point and your copy, and an `:accept` that fails leaves the tree as it was.
- Checked on every call, and when attempts are read: a branch is never replaced by one that's already replaced.
- Only tested, against a model, over generated histories: which branches are played and recorded, the reasons, which branches are brought back, and that `check` never passes while a replaced branch's answers can't all be given, unless you consented for it or for one that came in its place.
- Only tested: what's printed, the exit codes, which points are hidden, and that a power cut never leaves a branch replaced by one that wasn't saved.

**Spares**
- Proved: you never get a spare that was seen to print or end unasked, and it's looked at once more when you ask for it. `:back` and `:go` look for an edit first, and you never get a spare from before one that was found. If the lesson's links lead to too much to look through, that counts as an edit, and the number of spares is set to 0.
- Only tested: that an edit is found, which goes by the files' change times, what counts as too much, where spares are parked, and that they're used at all.

**The tree**
- Proved: nothing in a session removes or changes a point, and the reply to each answer that you type is recorded below the point where you gave it.
- Proved: before your next line is read, the saved attempts are synced to the disk, with a line for each new point and consent, and for each branch that's replaced or brought back. Opening them only cuts off what comes after their last line break, and nothing at all if they're damaged.
- Only tested: that what's saved reads back the same, including with a failing disk and power cuts.

**Files**
- Proved: the launcher doesn't start a player that it was told to confine unless the kernel has taken both of its restrictions.
- Only tested, with real players: that it's told to, that the restrictions keep branches and the lesson apart, and that a copy has the lesson's files and links. The kernel and src/warden.c enforce them at run time.

**Where a reply ends**
- Proved: a reply only ends once the player is judged to be listening, has ended, or has passed a limit.
- Proved: a player that's judged to be listening, but not surely waiting, is only taken to be asking after `quiet_ms` with no sign of activity, or at a prompt that you declared. A prompt doesn't lift `max_reply_bytes`.
- Proved: a sure wait only ends a reply if two looks at the player's threads agreed, and found none running. The same goes for a prompt, unless `quiet_ms` has passed since the last output was read, or the reply's time is up.
- Proved: a reply within that limit keeps all that had been read when it ended, including the prompt and any sequences, with `<copy>` for its folder. A sequence that comes just after the prompt may not have been read by then.
- Only tested: finding the prompt, where the skipping of sequences is compared with a slow model, and refusing a bad one.
- Only tested, with real players: judging whether the player is listening or surely waiting, noticing that it's active, that a prompt does end a reply at once, and that a part which is still at work holds it up for no more than `quiet_ms`. A player that reads with an `alarm` is wrongly judged to be surely waiting.
- Only tested, under load: that a reply isn't ended while its answer is still on the way, or because the player or `takeback` was kept waiting for a processor.

**When `play` ends**
- Proved: it only ends if it has read `:quit` or the end of its input, has been canceled, or reports why. A wait for your next line that merely runs out isn't a reason.
- Only tested: that nothing but a signal cancels it, and that no line is lost when it's held up.

The scripts in test/ run without root's right to ignore a file's mode. They also check that no process or copy is left behind. Generated sessions are compared with a model, and run with copies that fail at any time.
