#!/usr/bin/env python3
"""Types into the built program, $PROGRAM, with a library of 200,000 tracks in no order, and checks
what it prints into a pipe."""
import csv
import fcntl
import os
import pty
import random
import select
import struct
import subprocess
import termios
import time

NUMERALS = ["I", "II", "III", "IV"]
SLOT_SECONDS = 31 * 60 + 7


def write_library():
    """Returns the lengths of the tracks of each whole performance, by album."""
    rng = random.Random(1)
    rows, whole = [], {}
    while len(rows) < 200_000:
        album = f"Album {len(rows)}"
        # A few composers and works have most of the recordings, as in a real library.
        composer = int(2000 ** rng.random())
        work = int(150 ** rng.random())
        name = rng.choice([f"André Auteur{composer}", f"AUTEUR{composer}, Andre"])
        title = rng.choice([f"Symphony No. {work}, Op. {work}", f"Symphonie n° {work}, op. {work}"])
        performers = f"Orchestre {rng.randrange(200)}; Chef{rng.randrange(200)}"
        lengths = [rng.randrange(120, 900) for _ in NUMERALS]
        missing = rng.choice([None, None, None, 0, 1, 2])
        for at, numeral in enumerate(NUMERALS):
            if at != missing:
                rows.append([album, at + 1, name, f"{title}: {numeral}. Allegro", performers, lengths[at]])
        if missing is None:
            whole[album] = lengths

    rng.shuffle(rows)
    with open("library.csv", "w", encoding="utf-8", newline="") as file:
        writer = csv.writer(file, delimiter=";")
        writer.writerow(["Album", "Piste", "Compositeur", "Titre", "Interprètes", "Durée"])
        writer.writerows(rows)
    return whole


def wait_for(text):
    start, screen = time.monotonic(), b""
    while text.encode() not in screen:
        assert select.select([keyboard], [], [], 120)[0], f"it didn't show {text}"
        screen += os.read(keyboard, 65536)
    print(f"{text}: {time.monotonic() - start:.2f} s")


def seconds(length):
    minutes, rest = length.split(":")
    return 60 * int(minutes) + int(rest)


whole = write_library()
keyboard, terminal = pty.openpty()
fcntl.ioctl(terminal, termios.TIOCSWINSZ, struct.pack("4H", 24, 80, 0, 0))
program = subprocess.Popen(
    [os.environ["PROGRAM"], "library.csv"],
    stdin=terminal,
    stdout=subprocess.PIPE,
    start_new_session=True,
    preexec_fn=lambda: fcntl.ioctl(0, termios.TIOCSCTTY, 0),
)
try:
    wait_for("composers")
    os.write(keyboard, b"/symph\r31:07\t")
    wait_for("spare")
    os.write(keyboard, b"\r")

    # It can't end while the terminal's buffer is full.
    deadline = time.monotonic() + 60
    while program.poll() is None and time.monotonic() < deadline:
        if select.select([keyboard], [], [], 0.1)[0]:
            os.read(keyboard, 65536)
finally:
    program.kill()

assert program.wait() == 0
lines = program.stdout.read().decode().splitlines()
lengths = whole[lines[2].removeprefix("Album: ")]
assert sum(lengths) == max(sum(each) for each in whole.values() if sum(each) <= SLOT_SECONDS), lines
assert [seconds(line.split()[1]) for line in lines[6:]] == lengths, lines
assert [line.split()[-2] for line in lines[6:]] == [f"{numeral}." for numeral in NUMERALS], lines
