#!/bin/sh
# Runs the built program, $PROGRAM, while a link on the way to a library's files keeps changing.
# Each run gives the library's own report, or exits with 2 and gives none.
set -eu

python3 - <<'END'
import collections, os, subprocess, threading

here = os.getcwd()
os.makedirs("events/sub")
os.mkdir("other")
contents = {
    "settings": "system load_kw=9\nstage trip_hz=59 restore_hz=60 delay_s=1 load_kw=9\n",
    "events/in": "recording file=event interval_s=1\n",
    "events/sub/good": "0,0x5380\n",
    "other/good": "OUTSIDE\n",
    "other/event": "OUTSIDE\n",
}
for name, text in contents.items():
    with open(name, "w") as file:
        file.write(text)

# A settings file may be a link that leads out, but the index can't get out by way of it.
os.symlink("../settings", "events/settings")

# Each link's own target, and those that lead out.
swaps = [
    ("events/index.txt", "in", "../other/good"),
    ("events/index.txt", "in", "settings"),
    ("events/event", "hop/good", f"{here}/other/good"),
    ("events/hop", "sub", "../other"),
    ("alias", "events", "other"),
    ("alias", "events", "other", "."),
]


def link(name, target):
    os.symlink(target, "new")
    os.replace("new", name)


def keep_swapping(stop, name, own, *outward):
    while not stop.is_set():
        for target in outward:
            link(name, target)
        link(name, own)


def run():
    command = [os.environ["PROGRAM"], "--library", "alias", "events/settings"]
    done = subprocess.run(command, capture_output=True, text=True)
    return done.returncode, done.stdout


for name, own, *_ in swaps:
    link(name, own)
report = run()
assert report[0] == 0, report

wrong = collections.Counter()
for swap in swaps:
    stop = threading.Event()
    swapper = threading.Thread(target=keep_swapping, args=(stop, *swap), daemon=True)
    swapper.start()
    wrong.update(swap for _ in range(400) if run() not in [report, (2, "")])
    stop.set()
    swapper.join()

assert not wrong, f"these read a file outside: {wrong}"
END
