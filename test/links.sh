#!/bin/sh
# Runs the built program, $PROGRAM, on libraries whose recording or index is a link of every kind.
# Each either gives the report and nothing else, or exits with 2 and one line that names the link.
set -eu

python3 - <<'END'
import itertools, os, subprocess

here = os.getcwd()
os.makedirs("events/sub")
os.mkdir("other")
with open("settings", "w") as settings:
    settings.write("system load_kw=9\nstage trip_hz=59 restore_hz=60 delay_s=1 load_kw=9\n")


def link(name, target):
    if os.path.lexists(name):
        os.remove(name)
    os.symlink(target, name)


link("alias", "events")
link("back", "events/good")
link("events/here", ".")
link("events/away", "../other")
link("events/sub/up", "..")
link(b"events/\xff", "sub")
link("events/to_good", "good")
link("events/to_outside", "../outside")
link("events/loop", "loop")
for count in range(1, 42):
    link(f"events/chain{count}", f"chain{count - 1}" if count > 1 else "good")

# Ways from the folder back to itself, which either stay inside it or step outside.
stay = ["", "./", "sub/..//", "here/", "sub/up/", "\udcff/../"]
stray = ["../events/", "../alias/", "away/../events/", "sub/up/../events/"]

# The same from the root. The folder's own path is inside it, as it's resolved or as it was given.
rooted_stay = [f"{here}/events/", f"/{here}/./events/", f"{here}/events/sub/../"]
rooted_stray = [f"{here}/alias/", f"{here}/other/../events/", f"{here}/events/../events/"]

# From the folder to a good file in it, or to anything else.
good = ["good", "to_good"]
bad = ["../outside", "to_outside", "away/outside", "../settings", "../lost", "..", "lost", "loop"]
bad += ["sub", "good/", "good/../../outside", "lost/../../outside"]


def names_in(path):
    return [name for name in path.split("/") if name not in ("", ".")]


# Gives each target, and whether it's followed as a recording and as an index.
def targets(folder):
    as_given = names_in(os.path.join(here, folder))
    for start, end in itertools.product(stay + stray + rooted_stay + rooted_stray, good + bad):
        stays = start in stay + rooted_stay or names_in(start) == as_given
        yield start + end, stays and end in good, end in good
    for first, second in itertools.product(stay[1:] + rooted_stay, stay + stray):
        yield first + second + "good", second in stay or names_in(first + second) == as_given, True
    yield "../back", False, True
    yield "chain38", True, True
    for target in ["chain41", f"{here}/outside", f"{here}/events", "/", "/dev/null"]:
        yield target, False, False


def run(folder):
    command = [os.environ["PROGRAM"], "--library", folder, "settings"]
    done = subprocess.run(command, capture_output=True, text=True)
    return done.returncode, done.stdout, done.stderr


def write(name, text):
    if os.path.lexists(name):
        os.remove(name)
    with open(name, "w") as file:
        file.write(text)


contents = {"event": "0,0x5380\n", "index.txt": "recording file=event interval_s=1\n"}
wrong = []
for name, text in contents.items():
    for plain in contents:
        write(f"events/{plain}", contents[plain])
    for copy in ["events/good", "outside", "other/outside"]:
        write(copy, text)
    report = run("events")
    assert report[0] == 0 and report[2] == "", report

    for folder in ["events", "alias", f"{here}/alias", "events/sub/..", "events/../events"]:
        for target, as_recording, as_index in targets(folder):
            link(f"events/{name}", target)
            code, out, err = result = run(folder)
            if as_index if name == "index.txt" else as_recording:
                is_right = result == report
            else:
                is_one_line = err.startswith(f"shedder: {folder}/{name}: ") and err.count("\n") == 1
                is_right = code == 2 and out == "" and is_one_line
            if not is_right:
                wrong.append((f"{folder}/{name}", target, result))

assert not wrong, f"{len(wrong)} links are wrong, and the first is {wrong[0]!a}"
END
