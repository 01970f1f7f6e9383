#!/bin/sh
# Runs the built program, $PROGRAM, on libraries whose recording or index is a link of every kind.
# Each either gives the report and nothing else, or exits with 2 and one line on what's wrong with it.
set -eu

python3 - <<'END'
import itertools, os, subprocess

here = os.getcwd()
os.makedirs("events/sub")
os.mkdir("other")
with open("settings", "w") as settings:
    settings.write("system load_kw=9\nstage trip_hz=59 restore_hz=60 delay_s=1 load_kw=9\n")


def link(name, target):
    if os.path.lexists(name):
        os.remove(name)
    os.symlink(target, name)


link("alias", "events")
link("back", "events/good")
link("events/here", ".")
link("events/away", "../other")
link("events/sub/up", "..")
link(b"events/\xff", "sub")
link("events/to_good", "good")
link("events/to_outside", "../outside")
link("events/loop", "loop")
for count in range(1, 42):
    link(f"events/chain{count}", f"chain{count - 1}" if count > 1 else "good")

# Ways from the folder back to itself, which either stay inside it or step outside.
stay = ["", "./", "sub/..//", "here/", "sub/up/", "\udcff/../"]
stray = ["../events/", "../alias/", "away/../events/", "sub/up/../events/"]

# The same from the root. The folder's own path is inside it, as it's resolved, or as it was given
# if that's absolute.
rooted_stay = [f"{here}/events/", f"/{here}/./events/", f"{here}/events/sub/../"]
rooted_stray = [f"{here}/alias/", f"{here}/other/../events/", f"{here}/events/../events/"]

denied, missing = "access is denied", "no such file or folder"
is_folder, not_folder = "it's a folder", "it isn't a folder"
looping = "the path or the operation is invalid"

# From the folder to a good file in it, or else to something that's refused for this reason.
ends = {"good": None, "to_good": None, "lost": missing, "lost/../../outside": missing}
ends |= {"sub": is_folder, "sub/": is_folder, "sub/..": is_folder, "loop": looping}
ends |= dict.fromkeys(["good/", "good/.", "to_good/", "good/../../outside"], not_folder)
ends |= dict.fromkeys(["../outside", "to_outside", "away/outside", "../settings"], denied)
ends |= dict.fromkeys(["../lost", "away/lost", ".."], denied)


def names_in(path):
    return [name for name in path.split("/") if name not in ("", ".")]


# Gives each target, and why it's refused, or None if it's followed.
def targets(folder):
    as_given = names_in(folder) if os.path.isabs(folder) else None
    for start, end in itertools.product(stay + stray + rooted_stay + rooted_stray, ends):
        stays = start in stay + rooted_stay or names_in(start) == as_given
        yield start + end, ends[end] if stays else denied
    for first, second in itertools.product(stay[1:] + rooted_stay, stay + stray):
        stays = second in stay or names_in(first + second) == as_given
        yield first + second + "good", None if stays else denied
    yield from [("chain38", None), ("chain41", looping), (f"{here}/events", is_folder)]
    for target in ["../back", f"{here}/outside", f"{here}/lost", f"{here}/events2", "/", "/dev/null"]:
        yield target, denied


def run(folder):
    command = [os.environ["PROGRAM"], "--library", folder, "settings"]
    done = subprocess.run(command, capture_output=True, text=True)
    return done.returncode, done.stdout, done.stderr


def write(name, text):
    if os.path.lexists(name):
        os.remove(name)
    with open(name, "w") as file:
        file.write(text)


contents = {"event": "0,0x5380\n", "index.txt": "recording file=event interval_s=1\n"}
wrong = []
for name, text in contents.items():
    for plain in contents:
        write(f"events/{plain}", contents[plain])
    for copy in ["events/good", "outside", "other/outside"]:
        write(copy, text)
    report = run("events")
    assert report[0] == 0 and report[2] == "", report

    relative = ["events", "alias", "events/sub/..", "events/../events"]
    for folder in relative + [f"{here}/alias", f"{here}/alias/", f"{here}/events/../events"]:
        for target, reason in targets(folder):
            link(f"events/{name}", target)
            result = run(folder)
            if result != ((2, "", f"shedder: {folder}/{name}: {reason}\n") if reason else report):
                wrong.append((f"{folder}/{name}", target, result))

assert not wrong, f"{len(wrong)} links are wrong, and the first is {wrong[0]!a}"
END
