# Take Back That Answer

`takeback` is for people who design console lessons, such as conversation exercises, whose player can only go forward. It lets you take an answer back and try another, and it keeps every attempt. After you edit the lesson, it shows which attempts still go as they did.

To go back, it starts a fresh copy of the lesson from clean files, and quietly gives it your earlier answers. You only get control if that copy tells the same story.

It needs Linux 6.2 or later, on x86-64 or ARM64. Building it needs Stet and a C compiler. Keep the files in out/ together.

    $ stet release -o out/takeback

## Play a lesson, and go back

Your attempts are saved in the lesson's folder, so start with a copy of the example. Type your answers at its prompt. A line that starts with a colon is a command, and `:back 2` takes two answers back.

    $ cp -r examples/cafe my-cafe
    $ out/takeback play my-cafe
    [takeback] :help lists the commands
    It's 09:41:07 in a café in Lyon.
    Bonjour ! Un thé ou un café ?
    > thé
    Avec du lait ?
    > oui
    Voilà : un thé+un supplément. Merci !
    [takeback] point 2: the player finished
    takeback> :back 2
    [takeback] you're at point 0, the opening
    It's 09:41:09 in a café in Lyon.
    Bonjour ! Un thé ou un café ?
    > café
    Avec du sucre ?
    > :quit

The attempts form a tree. The opening, and each answer with its reply, is a *point* with a number. A *branch* runs from the opening to a last point, and is named by that point. Nothing ever deletes one. Here there are branch 2 and branch 3.

| Command | What it does |
|-|-|
| `:back [COUNT]` | Takes back the last answer, or that many. |
| `:go POINT` | Goes to a point on any branch. |
| `:tree` | Lists the points. `:tree all` includes the hidden ones. |
| `:check` | Shows which branches still hold. |
| `:diff` | Shows every change on the branches that diverge. |
| `:accept POINT...` | Accepts those points' changes. `:accept all` accepts every change. |
| `:retake [POINT]` | Gives a point's answers to the edited lesson, and records what it says now as a new branch. |
| `:retake POINT anyway` | Retakes a branch, and saves your consent to how it now ends. |
| `:spares` | Lists the points where spare copies are waiting, to make going back quick. |
| `:help` | Lists the commands. |
| `:quit` | Ends the session, as Ctrl-D and Ctrl-C do. |

To start an answer with a colon, type two. You can also run `check`, `diff`, `accept` and `tree` from the shell, as below. There, `tree --all` includes the hidden points.

## Check and accept an edit

Now offer lemon in place of milk. `check` replays every branch in a fresh copy. A branch *holds* if all of its replies are as they were recorded, and otherwise it *diverges*.

    $ sed -i s/lait/citron/ my-cafe/cafe.sh
    $ out/takeback check my-cafe
    branch 2 ("thé" "oui") diverges at point 1, after "thé"
        thé
      - Avec du lait ?
      + Avec du citron ?
        >
    branch 3 ("café") holds
    1 holding, 1 diverging, 0 retaken

`check` stops at a branch's first difference, so a mended typo could hide a break further down. `diff` goes on, shows every point that has changed, and saves nothing. If you meant those changes, name their points to `accept`.

    $ out/takeback diff my-cafe
    point 1, after "thé"
        thé
      - Avec du lait ?
      + Avec du citron ?
        >
    1 changed, 0 not reached
    $ out/takeback accept my-cafe 1
    branch 2 ("thé" "oui") is replaced by branch 5
    1 replaced, 0 kept
    $ out/takeback check my-cafe
    branch 3 ("café") holds
    branch 5 ("thé" "oui") holds
    2 holding, 0 diverging, 0 retaken

A point names its change wherever the same change occurs. `accept` records each diverging branch anew, and the new branch *replaces* the old one. A replaced branch is no longer checked, and the points that only such branches go through are hidden. `accept` keeps a branch, and records nothing of it, for the first of these reasons that applies:

1. `point 3 changed too` means that the branch has a change that you didn't name.
2. `it needs :retake 3 anyway` means that the lesson now ends before it has taken all the answers, or newly ends badly. If you meant that, give that command in a session.
3. `its retake doesn't hold` means that a second fresh copy told another story. The lesson may have variable text that you haven't declared.

An old branch also stops failing the check once it's *retaken*, which is when a branch that holds has been given the same answers. NOTES.md has the exact rule.

`check` exits with 1 if a branch diverges and hasn't been retaken, `diff` does if a point has changed, and `accept` does if it keeps a branch. Every command exits with 2 if it can't do its job, as `check` does when there are no attempts.

## Set up your own lesson

A lesson is a folder with a takeback.json in it, and its attempts are saved beside that, in .takeback/. Only `player` is required. The example has this one:

    {
      "player": ["sh", "cafe.sh"],
      "variable": ["It's {digits}:{digits}:{digits}"]
    }

| Setting | Default | Meaning |
|-|-|-|
| `player` | | The program and its arguments. It starts in a copy of the folder, so name the lesson's files by relative paths. |
| `variable` | `[]` | Patterns for the text that may differ between runs. |
| `spares` | 3 | How many spare copies to keep waiting. |
| `prompt` | `null` | Fixed text, such as `"> "`, that ends a reply with no wait for silence. |
| `quiet_ms` | 300 | The silence that ends a reply, if it's unclear whether the player is waiting. |
| `timeout_seconds` | 30 | How long a reply may take before the player is stopped. |
| `max_reply_bytes` | 1048576 | How much a reply may hold before the player is stopped. |
| `confine` | `true` | Whether the kernel keeps the player from changing files outside its copy. Each copy has its own lesson folder, `HOME` and `TMPDIR`. |

**Variable text.** Replies have to match byte for byte, including colors and how the player ended, apart from your patterns. A pattern is fixed text with holes, and matches anywhere in a line. `{digits}` stands for digits, `{word}` for text with no space or tab, and `{text}` for any text up to a line break or a carriage return. Write `{{` for a brace. A hole stops as soon as the rest of the pattern fits, or takes all that it can if it comes last. So for "took 1.25s.", write `took {word}s.`, since `took {word}.` would stop at the first dot.

**Where a reply ends.** `takeback` asks the kernel whether the player is waiting for an answer, so most players need no setting, even if they pause. But a player may listen while something else could wake it, such as a timeout, a socket or another thread. Node does that with readline open. Its reply then ends after `quiet_ms` of silence, so set that above its longest pause and below `timeout_seconds`. Declare its `prompt` too, and a reply will end as soon as the player has printed that text and is listening.

## Limits

**Comparing replies**
- A recorded crash that happens again counts as holding. `check` only says that the lesson does what it did before.
- Text that's lined up with the copy's path, as in a padded table, diverges at random. The path is recorded as `<copy>`, but its length varies between runs.
- `{text}` stops at a carriage return, so `Loading {text}` may not cover a progress line that redraws itself.
- A pattern that's declared later can lead back to replaced points, if it makes them match again. New answers are then saved below those, and a `:retake` can bring a replaced branch back.

**Finding the end of a reply**
- Answers are whole lines, so full-screen players aren't supported.
- A reply ends too soon if a listening player pauses for `quiet_ms`, pauses after the text of its prompt, or reads while a timer that sends a signal, such as `alarm`, is running. An unchanged lesson may then diverge, and a change or a crash in the rest of a branch's last reply is missed.
- The warning about such a reply advises raising `quiet_ms`. That doesn't help with a pause after the prompt, or with an `alarm`.
- `tput sgr0` after a prompt defeats it, since that also prints `ESC ( B`, and only sequences that start with `ESC [` are skipped. Each turn then waits for `quiet_ms`.
- A prompt can't be empty or have a control character in it. A tab or an ESC that's pasted into it is only reported as a JSON syntax error.
- A player that only glances at the terminal between sleeps is stopped for taking too long, even at its prompt.
- A timer's brief work counts as activity, and does so more often on a busy machine. So a silent player whose timer ticks many times within `quiet_ms` may be stopped for taking too long, unless you declare its prompt. Even then, a timer that fires thousands of times a second may cost `quiet_ms` a turn.
- A thread that's still at work after the prompt gets `quiet_ms` by the clock. On a very busy machine, what it prints may miss the reply.
- Time for which `takeback` is suspended, as by Ctrl-Z, counts toward `timeout_seconds`.

**Copies and spares**
- Several copies run at once, even with no spares. So a player that needs a fixed network port, or anything else to itself, can't go back while it's running, and a `:retake` would record the new copy's complaint. `takeback check` still works.
- Spares don't expire, and an edit to a player that's installed outside the lesson doesn't retire them. Set `"spares": 0` for a lesson that times its answers, or while you're editing such a player.
- A lesson has no spares unless the outside folders that its links lead to can all be listed, and hold at most 5,000 names in all.
- An edit that you've undone may leave no trace, as when you point an outside link elsewhere and back. A spare that saw it is then kept.

**Files**
- A confined player can't write to /tmp or /dev/shm, so Python's multiprocessing can't start. A confined Java player can't make a temporary file, since Java ignores `TMPDIR` and `HOME`.
- Set `"confine": false` for such a player, on an older kernel, or in a container that has a seccomp listener of its own. Whatever a player then changes outside its copy is shared by all branches.
- Confinement doesn't cover what a server or another program saves for the player. Nor does it stop a hostile player, which could swap a link during a `chmod` or set an attribute through io_uring.
- Rarely, a confined player's `chmod` or `touch` fails with EINTR, if a signal arrives while it's being checked.
- If the journal, .takeback/attempts.jsonl, loses its last line break, as it might in an editor, it silently loses its last turn.
- Killing `takeback` with SIGKILL ends the players too, but leaves their copies in `TMPDIR`.

It hasn't been tried on ARM64, or with a Node player.

## What's proved, and what's only tested

The proofs cover calls that return, so they don't rule out a hang or a panic. They assume that the C in src/kernel.c and src/warden.c behaves. They take each reply as it was heard, and don't show that the player had finished it. Reading your settings and commands, and the wording of what's printed, are only tested.

**Going back.** It's proved that `:back` and `:go` try for the point that you asked for. You get a copy that has given every reply on the way there and passed the comparison, or else you keep your point and your copy. A point that exists is only refused if the lesson can't be read or run, a signal comes, or a fresh copy diverges, and then the first point that differs is found.

**The comparison.** It's proved to accept an identical turn, and to accept no turn that differs in its answer, its ending or its text outside your patterns' holes. It never hides an added or a lost line. Where each hole stops, and which of several matches wins, are only tested against a slow model.

**Checking.** It's proved that `check` covers every branch that isn't replaced, and that a branch only holds if a fresh copy has just told all of it again. It exits with 0 only if every branch holds or was retaken, and with 1 only if one is neither. It only passes if some branch holds, and if the lesson has just taken the answers of every branch that has no consent. Only `:retake POINT anyway` records a consent, and only for that branch. It's only tested that `:retake` gives the point's answers, and that `check` exits with 2 only when it can't do its job.

**Accepting.** It's proved that the points found to have changed are exactly those whose replies fail the comparison, and that `accept` only records what a copy said if you named each of its changes. It only replaces a branch by a retake that has just held, and it removes no point and gives no consent. Working out a change's lines, and so telling changes apart, is only tested. So are the choice of branches, the reasons, hidden points and the exit codes. Every call checks that a replacement isn't itself replaced.

**Spares.** It's proved that you never get a spare that was seen to print or end unasked, or one from before an edit that was found. Finding an edit, and where spares wait, are only tested.

**Saved attempts.** It's proved that nothing in a session removes or changes a point, and that each reply is recorded below the point where you answered. All that's new is synced to the disk before your next line is read. Opening the journal only cuts off what follows its last line break. That it reads back the same, even after a power cut, is only tested.

**Files.** It's proved that a player which the launcher is told to confine doesn't start unless the kernel has taken both restrictions. It's only tested, with real players, that the launcher is told to, that the restrictions keep branches apart, and that a copy has the lesson's files.

**The end of a reply.** It's proved that a reply only ends once the player is judged to be listening, has ended or has passed a limit. Unless it's judged to be surely waiting, that takes `quiet_ms` with no sign of activity, or your prompt. A reply within `max_reply_bytes` keeps all that had been read for it. Judging the player, noticing its activity and finding the prompt are only tested, with real players and on a busy machine.

**The end of a session.** It's proved that `play` only ends if you quit, its input ends, it's canceled or it reports why. It's only tested that nothing but a signal cancels it.

`stet prove` checks the proofs, and `stet test --scripts` runs the tests, which include the example above.
