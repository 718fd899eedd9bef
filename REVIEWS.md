# Reviews

## 2027-01-07, at 4c9b333

I read the code and its claims, and ran the built tool on players in sh, bash, Python and Go. Node wasn't tried. I found four bugs.

These went as they should: bad and huge settings; odd file names; a lesson reached through a link; a journal or a lesson replaced during a session, which stops it with a message; `takeback` as its own unconfined player; answers of up to 4,095 bytes full of the prompt, through readline; and 1,000 branches of ten turns, where `diff` took 23 s and `accept all` 44 s.

### Bugs, worst first

**1. With a prompt, an unchanged lesson diverges at random.** This player has a timer and a thread that reads. It prints a bold prompt and then resets the color, with no pause between the two:

    import sys, threading, queue
    answers = queue.Queue()
    threading.Thread(target=lambda: [answers.put(l) for l in sys.stdin], daemon=True).start()
    while True:
        print("\033[1m> ", end="", flush=True)
        print("\033[0m", end="", flush=True)
        while True:
            try: print("got", answers.get(timeout=1).strip()); break
            except queue.Empty: pass

Set `"prompt": "> "` and `"quiet_ms": 1500`, play ten answers, and run `taskset -c 0 takeback check LESSON` again and again.

- Right: it holds every time. The player always prints the same bytes, and never pauses after its prompt, which is all that README.md asks. By rule 11, the sequences around the prompt stay in the reply.
- Seen: 64 of 200 checks exit with 1, at varying points, with `- <1b>[1m> <1b>[0m` and `+ <1b>[1m> `. On one core, `:back` after the ten answers was refused in 28 of 50 sessions. On four cores, 74 of 800 checks failed when four ran at once, and 1 of 1,000 when they ran one by one. A Go player of the same shape failed 3 of 200, four at once.
- With no prompt and `"quiet_ms": 100`, none of 450 checks failed, 50 of them on one core. With the prompt and a player of one thread, none of 400 did.

**2. A read with the terminal's own timeout ends the reply, and the next answer loses a letter.** The player, for sh, with `"quiet_ms": 1500`:

    echo "Listen (any key skips)"
    old=$(stty -g); stty -icanon min 0 time 5; dd bs=1 count=1 >/dev/null 2>&1; stty "$old"
    printf 'What did you hear? '; read a; echo "You said: $a"

Run `echo bonjour | takeback play LESSON`.

- Right: the opening goes on to `What did you hear? `, and the reply is `You said: bonjour`. README.md says that a player which listens while it has a timeout is judged by silence, and this pause is 0.5 s. Its only exception is a timer that sends a signal. With bash's `read -t 0.5 -n 1` as the second line, that's what happens.
- Seen: the opening ends after its first line, and `You said: onjour` is recorded, with no warning. `check` says that it holds. If I wait for the question and then type, I'm told to raise `quiet_ms`, though the pause is already well within it, and `check` says that the unchanged lesson diverges.

**3. Text that's lined up with the copy's path diverges at random.** The player, for sh:

    printf '| %-76s |\n> ' "$HOME/score"; read a

Play it once, with a short `TMPDIR`, and then run `check` again and again.

- Right: it holds every time. The player is the same on each run, and NOTES.md says that a copy's path needn't be declared variable.
- Seen: 59 of 100 checks exit with 1, since the path's length differs from run to run. The `-` and `+` lines both read `| <copy>/home/score`, with more or fewer spaces before the `|`. A title with `$PWD` in it, underlined to its length, failed 201 of 300.

**4. `diff` doesn't show a change to a hole's own name, and `accept` records it unnamed.** Set `"variable": ["Code: {digits}"]`, and give the answers `a` and `b` to:

    printf '> '; read a; echo "Helo"; printf '> '; read b; echo "Helo"; echo "Code: $$"; printf '> '; read c

Mend both `Helo`s, and change `$$` to `{digits}`, as a Python string that lost its `f` would print. Run `diff`, and then `accept LESSON 1`.

- Right: point 2 shows the broken line, which fails the comparison, and the branch is kept with `point 2 changed too` (rule 8).
- Seen: `point 2, after "b": as point 1`. `accept` replaces the branch, `Code: {digits}` is recorded, and `check` passes. If that's the only edit, `check` and `diff` name point 2 but show no line of difference.

### Gaps for the owner to decide

README.md or NOTES.md allows each of these. I tried them, and they could hurt a user.

- **A pause after the prompt's text can hide a crash.** A listening player printed `> `, paused for 0.2 s, and then printed a quotation. That was the branch's last turn, so the rest was never recorded, and no warning came. With the quotation changed to a crash, `check` passed.
- **A journal that has only lost its last line break loses its last turn**, as it might in an editor. `check` passes without that turn, and `play` removes it from the file. Neither says so.
- **A timer that sends a signal** ends a reply early, as in bug 2, and the advice to raise `quiet_ms` is wrong there too.
- **A player that glances at the terminal between sleeps** is stopped for taking too long, even at its declared prompt. That's the open question in NOTES.md.
- **`tput sgr0` after the prompt defeats it**, since with `TERM=xterm` that prints `ESC ( B` too. Each turn waits for `quiet_ms`, with no hint why.
- **After an edit to a player that's installed elsewhere**, `:back` hands over a spare of the old one, and goes on recording its replies.
- **A player with a fixed port** can't go back, and the refusal suggests a `:retake`, which would record its crash. One that uses Python's multiprocessing can't start while it's confined.
- **A tab or an ESC that's pasted into the prompt**, and not escaped, is refused as a JSON syntax error at some byte. The ticket asks for the word `prompt` in the message.
