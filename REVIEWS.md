# Reviews

## 2027-01-07, at 4c9b333

I read the code and its claims, and ran the built tool on players in sh, bash, Python and Go. Node wasn't tried. I found four bugs.

These went as they should: bad and huge settings; odd file names; a lesson reached through a link; a journal or a lesson replaced during a session, which stops it with a message; `takeback` as its own unconfined player; answers of up to 4,095 bytes full of the prompt, through readline; and 1,000 branches of ten turns, where `diff` took 23 s and `accept all` 44 s.

### Bugs, worst first

**1. With a prompt, an unchanged lesson diverges at random.** This player has a timer and a thread that reads. It prints a bold prompt and then resets the color, with no pause between the two:

    import sys, threading, queue
    answers = queue.Queue()
    threading.Thread(target=lambda: [answers.put(l) for l in sys.stdin], daemon=True).start()
    while True:
        print("\033[1m> ", end="", flush=True)
        print("\033[0m", end="", flush=True)
        while True:
            try: print("got", answers.get(timeout=1).strip()); break
            except queue.Empty: pass

Set `"prompt": "> "` and `"quiet_ms": 1500`, play ten answers, and run `taskset -c 0 takeback check LESSON` again and again.

- Right: it holds every time. The player always prints the same bytes, and never pauses after its prompt, which is all that README.md asks. By rule 11, the sequences around the prompt stay in the reply.
- Seen: 64 of 200 checks exit with 1, at varying points, with `- <1b>[1m> <1b>[0m` and `+ <1b>[1m> `. On one core, `:back` after the ten answers was refused in 28 of 50 sessions. On four cores, 74 of 800 checks failed when four ran at once, and 1 of 1,000 when they ran one by one. A Go player of the same shape failed 3 of 200, four at once.
- With no prompt and `"quiet_ms": 100`, none of 450 checks failed, 50 of them on one core. With the prompt and a player of one thread, none of 400 did.

**2. A read with the terminal's own timeout ends the reply, and the next answer loses a letter.** The player, for sh, with `"quiet_ms": 1500`:

    echo "Listen (any key skips)"
    old=$(stty -g); stty -icanon min 0 time 5; dd bs=1 count=1 >/dev/null 2>&1; stty "$old"
    printf 'What did you hear? '; read a; echo "You said: $a"

Run `echo bonjour | takeback play LESSON`.

- Right: the opening goes on to `What did you hear? `, and the reply is `You said: bonjour`. README.md says that a player which listens while it has a timeout is judged by silence, and this pause is 0.5 s. Its only exception is a timer that sends a signal. With bash's `read -t 0.5 -n 1` as the second line, that's what happens.
- Seen: the opening ends after its first line, and `You said: onjour` is recorded, with no warning. `check` says that it holds. If I wait for the question and then type, I'm told to raise `quiet_ms`, though the pause is already well within it, and `check` says that the unchanged lesson diverges.

**3. Text that's lined up with the copy's path diverges at random.** The player, for sh:

    printf '| %-76s |\n> ' "$HOME/score"; read a

Play it once, with a short `TMPDIR`, and then run `check` again and again.

- Right: it holds every time. The player is the same on each run, and NOTES.md says that a copy's path needn't be declared variable.
- Seen: 59 of 100 checks exit with 1, since the path's length differs from run to run. The `-` and `+` lines both read `| <copy>/home/score`, with more or fewer spaces before the `|`. A title with `$PWD` in it, underlined to its length, failed 201 of 300.

**4. `diff` doesn't show a change to a hole's own name, and `accept` records it unnamed.** Set `"variable": ["Code: {digits}"]`, and give the answers `a` and `b` to:

    printf '> '; read a; echo "Helo"; printf '> '; read b; echo "Helo"; echo "Code: $$"; printf '> '; read c

Mend both `Helo`s, and change `$$` to `{digits}`, as a Python string that lost its `f` would print. Run `diff`, and then `accept LESSON 1`.

- Right: point 2 shows the broken line, which fails the comparison, and the branch is kept with `point 2 changed too` (rule 8).
- Seen: `point 2, after "b": as point 1`. `accept` replaces the branch, `Code: {digits}` is recorded, and `check` passes. If that's the only edit, `check` and `diff` name point 2 but show no line of difference.

### Gaps for the owner to decide

README.md or NOTES.md allows each of these. I tried them, and they could hurt a user.

- **A pause after the prompt's text can hide a crash.** A listening player printed `> `, paused for 0.2 s, and then printed a quotation. That was the branch's last turn, so the rest was never recorded, and no warning came. With the quotation changed to a crash, `check` passed.
- **A journal that has only lost its last line break loses its last turn**, as it might in an editor. `check` passes without that turn, and `play` removes it from the file. Neither says so.
- **A timer that sends a signal** ends a reply early, as in bug 2, and the advice to raise `quiet_ms` is wrong there too.
- **A player that glances at the terminal between sleeps** is stopped for taking too long, even at its declared prompt. That's the open question in NOTES.md.
- **`tput sgr0` after the prompt defeats it**, since with `TERM=xterm` that prints `ESC ( B` too. Each turn waits for `quiet_ms`, with no hint why.
- **After an edit to a player that's installed elsewhere**, `:back` hands over a spare of the old one, and goes on recording its replies.
- **A player with a fixed port** can't go back, and the refusal suggests a `:retake`, which would record its crash. One that uses Python's multiprocessing can't start while it's confined.
- **A tab or an ESC that's pasted into the prompt**, and not escaped, is refused as a JSON syntax error at some byte. The ticket asks for the word `prompt` in the message.

## 2027-01-07, at a2d39e9

I looked where the review above didn't: long sessions with time to think, a busy machine, suspending `takeback`, and players in Java, Perl and Tcl. Node still wasn't tried. I found four more bugs, and have numbered them on from those above. The machine has four cores.

These went as they should: sqlite3, bc, ed, gdb and an interactive bash as players; players that read one key or a password, close and reopen their terminal, or end with `kill 0`; takeback.json, .takeback or the journal as a link; a `TMPDIR` with a space, a tab, a quote or an accent; output that isn't read for 35 s; a journal of 330 MB; a reply of 90,000 lines, shuffled; and a lesson of 10,000 files, at 1.3 s a copy.

### Bugs, worst first

Bugs 5 and 6 use this player for sh, with default settings. The `sleep` stands for a sound that plays while the question is asked.

    while printf "> "; sleep 0.5 & read a; do echo "got $a"; done

Make 16 such lessons, and run this on all of them at once:

    for i in $(seq 100); do sleep 1; echo "a$i"; done | takeback play LESSON

**5. On a busy machine, `play` quits by itself, with no message.**

- Right: every session takes all 100 answers and exits with 0. No signal was sent, and the input was still open.
- Seen: 7 of 16 sessions exited with 2 while they were at the player's prompt, after 8 to 91 answers, and printed nothing about it. The turns until then were saved, but the remaining answers were never taken.
- On a terminal, 5 of 16 quit within 60 answers. With four sessions at once, 1 of 4 did. A single session beside eight busy loops quit in 1 of 6 runs of 30 answers, and on an idle machine in none of 3. Without the `sleep 0.5 &`, and at 20 answers a second, 2 of 16 quit within 1,000 answers.
- With `"spares": 0`, none of 48 sessions quit.

**6. On a busy machine, an answer is sometimes recorded with an empty reply.**

- Right: each reply is the echo, `got a72` and the prompt. The player never pauses in a reply, and always prints the same bytes.
- Seen: 14 of about 1,200 turns were saved with no text, or only the echo, as in `73 "a72" →` in `tree`. The real reply is saved as the start of the next one, with the advice to raise `quiet_ms`. From then on, `check` says that the unchanged lesson diverges at that point.
- It also happens with `"prompt": "> "` and `"spares": 0`: 14 of 4,000 turns, with `sleep 0.1` and four answers a second. Without the `sleep`, none of 8,000 turns was empty. Nor was any of 1,090 in single sessions on an idle machine.

**7. A silent player whose timer does a little work is stopped for taking too long.** The player, for bash, with `"quiet_ms": 1500` and no prompt:

    while printf "> "; do until read -t 0.1 a; do now=$(date +%s); done; echo "got $a"; done

Run `printf 'a\nb\nc\n' | takeback play LESSON`.

- Right: each reply ends after about 1.5 s. README.md says that a player which listens with a timeout is judged by silence, and to set `quiet_ms` above its longest pause. This one doesn't just glance at the terminal: it listens for 100 ms, and then works for about 1.5 ms.
- Seen: in 13 of 13 sessions, a reply took 30 s and was recorded as `stopped for taking too long`, mostly the opening. A Python `select` loop with 5 ms of work in each tick got through, but took 46 s for three replies.
- With `"quiet_ms": 300`, a declared prompt, one tick a second, or `:` in place of the `date`, no session was stopped (four of each).

**8. Time spent suspended counts against the player.** The player, for bash, with default settings:

    while printf "> "; do until read -t 60 a; do :; done; sleep 1; echo "got $a"; done

Give it an answer, suspend `takeback` during the pause (SIGTSTP, as from Ctrl-Z), and resume it 35 s later.

- Right: the turn is recorded as usual. The player goes on running, and has finished its reply after 1 s of the 30 that it may take.
- Seen: the whole reply and its prompt are shown, and then the player is killed and saved as `stopped for taking too long`. `check` then says that the unchanged lesson diverges. If it's `check` that's suspended, it exits with 1 for a branch that holds.
- With a declared prompt, or a plain `read`, the turn is recorded as usual.

### Gaps for the owner to decide

- **A pattern that's declared later can lead back to replaced points.** I accepted a change from `Score 5` to `Score 6`, and then declared `Score {digits}`. The next session opened at the hidden `Score 5` point, and saved new answers below it. A `:retake` of the branch that held brought its replaced twin back.
- **`{text}` stops at a carriage return**, though README.md says that it stands for anything. So `Loading {text}` doesn't cover a progress line that redraws itself.
- **A confined Java player can't make a temporary file.** Java ignores `TMPDIR` and `HOME`, so `File.createTempFile` fails with "Permission denied", and the crash is recorded as the opening. Its `user.home` is the designer's real one.
