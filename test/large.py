#!/usr/bin/env python3
"""Runs the built program, $PROGRAM, on a large site with a long register, in an empty folder."""
import os
import random
import shutil
import subprocess
import time
from pathlib import Path

FIGURES, PUBLIC_PAGES, DRAFTS, TABLE_ROWS, BINARY_MB, RECORDS = 1000, 5000, 300, 200_000, 128, 5000
STANDINS = 500
FAR_OFF = "2999-01-01 10:00"
rng = random.Random(1)


def write(path, text):
    Path(path).parent.mkdir(parents=True, exist_ok=True)
    Path(path).write_text(text)


def list_figures(*rows):
    # These values are far from every number in the filler below, in any unit.
    filler = [f"Series {n},{rng.uniform(70, 90):.4f}%,series{n};topic {n},{FAR_OFF}" for n in range(FIGURES)]
    write("register.new", "\n".join(["figure,value,words,release", *filler, *rows, "end of register\n"]))
    os.rename("register.new", "register.csv")


def page():
    cells = (f"<tr><td class=c>Row</td><td>{rng.uniform(10, 60):.1f}</td></tr>" for _ in range(150))
    return f"<html><p>{'Bula, and welcome to one more release. ' * 100}</p><table>{''.join(cells)}</table>"


def wait_for(what, condition):
    start = time.monotonic()
    while not condition():
        assert gate.poll() is None, "the gate stopped"
        assert time.monotonic() - start < 120, f"still waiting for {what}"
        time.sleep(0.05)
    print(f"{what}: {time.monotonic() - start:.1f} s")


def peak_megabytes():
    status = Path(f"/proc/{gate.pid}/status").read_text()
    return int(status.split("VmHWM:")[1].split()[0]) // 1024


def sign(name, note, *options):
    code = Path(f"notes/{note}/{name}.txt").read_text().split()[-1]
    arguments = [os.environ["PROGRAM"], "sign", name, code, "--by", "Records", *options, *command]
    return subprocess.run(arguments, check=True, capture_output=True, text=True).stdout.split()[-1]


def count(folder):
    return len(list(Path(folder).glob("*.html")))


for n in range(PUBLIC_PAGES):
    write(f"public/{n // 100}/{n}.html", page())
write("public/z/last.html", page() + "Visitors: 9 876 543")
os.mkdir("staging")
os.mkdir("signoffs")
list_figures()

command = "--register register.csv --staging staging --public public --notes notes --signoffs signoffs".split()
gate = subprocess.Popen([os.environ["PROGRAM"], *command], stderr=open("log", "w"))
try:
    for n in range(DRAFTS):
        write(f"staging/new/{n}.html", page())
    wait_for("a burst of drafts", lambda: count("public/new") == DRAFTS)

    list_figures(f"Visitors,9876543,visitor,{FAR_OFF}")
    wait_for("a warning", Path("notes/warnings/z/last.html.txt").exists)
    assert len(list(Path("notes/warnings").rglob("*.txt"))) == 1

    # A file that can't be searched is read once, and not also decoded, in either folder.
    kinds = {"video.mp4": rng.randbytes(1 << 20), "blank.img": bytes(1 << 20), "a.pdf": b"%PDF-1.4" * (1 << 17)}
    for name, megabyte in kinds.items():
        for folder, note in [("staging", f"notes/held/{name}.txt"), ("public", "notes/unsearched.txt")]:
            Path(name).write_bytes(megabyte * BINARY_MB)
            os.rename(name, f"{folder}/{name}")
            wait_for(f"{folder}/{name}", lambda: Path(note).exists() and name in Path(note).read_text())
            assert peak_megabytes() < 1.5 * BINARY_MB, peak_megabytes()
            os.remove(f"{folder}/{name}")

    rows = "".join(f"2026,{rng.uniform(10, 60):.2f},{rng.uniform(10, 60):.2f}\n" for _ in range(TABLE_ROWS))
    write("staging/table.csv", rows + "9876543\n")
    wait_for("a long table", Path("notes/held/table.csv.txt").exists)

    # Each of these would take hours if any step were quadratic.
    shapes = ["1", "111 ", "1.", "1,", "one ", "one point ", "<b>", "&", "%25", "<!--", "visitor 3 ",
              "&amp;lt;", "\\", "<i title='&lt;/b>'>", "<!--</b>-->", "<![CDATA[</b>",
              "4 ½", "1 and a quarter ", "three quarters of a ", "<o a_value=3>",
              "<style>", "<style/>", "<style>{a</style>"]
    for n, shape in enumerate(shapes):
        write(f"staging/odd/{chr(ord('a') + n)}.html", shape * (500_000 // len(shape)))
    # The first is searched too, but it's a run of base64 characters, so it waits.
    wait_for("odd pages", lambda: count("public/odd") == len(shapes) - 1)
    wait_for("a run of digits", Path("notes/held/odd/a.html.txt").exists)
    assert "can't be searched" in Path("notes/held/odd/a.html.txt").read_text()

    # In these, every number is a place.
    for name, shape in {"cells": "<td>9876543</td>", "parts": "<![CDATA[9876543]]>", "quoted": "<i title='9876543&lt;/b>'>"}.items():
        write(f"staging/{name}.html", shape * (500_000 // len(shape)))
        wait_for(f"many {name}", Path(f"notes/held/{name}.html.txt").exists)
        assert Path(f"notes/held/{name}.html.txt").read_text().count("Found as:") == 20

    # A long history of sign-offs, and a video that's signed for all but one of the figures.
    record = sign("z/last.html", "warnings")
    for n in range(RECORDS):
        shutil.copy(record, f"signoffs/{n}.txt")
    wait_for("a signed warning", lambda: not Path("notes/warnings/z/last.html.txt").exists())
    Path("video.mp4").write_bytes(kinds["video.mp4"] * BINARY_MB)
    os.rename("video.mp4", "staging/video.mp4")
    note = Path("notes/held/video.mp4.txt")
    wait_for("a video's note", lambda: note.exists() and note.read_text().count("Figure:") == FIGURES + 1)
    sign("video.mp4", "held", "--keep", "Series 7")
    wait_for("a video with one figure kept", lambda: note.read_text().count("Figure:") == 1)
    sign("video.mp4", "held")
    wait_for("a signed video", Path("public/video.mp4").exists)
    sign("table.csv", "held")
    wait_for("a signed table", Path("public/table.csv").exists)

    # Many new pages get stand-ins, and all go out at their release.
    gate.kill()
    gate.wait()
    shutil.rmtree("staging/odd")
    write("soon.html", "<p>This page isn't out yet.</p>")
    gate = subprocess.Popen([os.environ["PROGRAM"], *command, "--standin", "soon.html"], stderr=open("log", "w"))
    for n in range(STANDINS):
        write(f"staging/soon/{n}.html", page() + "Visitors: 9 876 543")
    wait_for("a burst of stand-ins", lambda: count("public/soon") == STANDINS)
    assert {path.read_text() for path in Path("public/soon").glob("*.html")} == {Path("soon.html").read_text()}
    list_figures("Visitors,9876543,visitor,2020-01-01 10:00")
    wait_for("their pages", lambda: all(path.stat().st_size > 1000 for path in Path("public/soon").glob("*.html")))
finally:
    gate.kill()
    gate.wait()
