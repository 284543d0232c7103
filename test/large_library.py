#!/usr/bin/env python3
"""Types into the built program, $PROGRAM, with a library of 200,000 tracks in no order, and checks
what it prints into a pipe. Then it does so again with a list of 5,000 works, and with a gap."""
import collections
import csv
import fcntl
import os
import pty
import random
import select
import struct
import subprocess
import termios
import time

NUMERALS = ["I", "II", "III", "IV"]
SLOT_SECONDS = 31 * 60 + 7


def write_library():
    """Returns each album's composer and work, and the lengths of its tracks by numeral."""
    rng = random.Random(1)
    rows, albums = [], {}
    while len(rows) < 200_000:
        album = f"Album {len(rows)}"
        # A few composers and works have most of the recordings, as in a real library.
        composer = int(2000 ** rng.random())
        work = int(150 ** rng.random())
        name = rng.choice([f"André Auteur{composer}", f"AUTEUR{composer}, Andre"])
        title = rng.choice([f"Symphony No. {work}, Op. {work}", f"Symphonie n° {work}, op. {work}"])
        performers = f"Orchestre {rng.randrange(200)}; Chef{rng.randrange(200)}"
        lengths = [rng.randrange(120, 900) for _ in NUMERALS]
        missing = rng.choice([None, None, None, 0, 1, 2])
        for at, numeral in enumerate(NUMERALS):
            if at != missing:
                rows.append([album, at + 1, name, f"{title}: {numeral}. Allegro", performers, lengths[at]])
        albums[album] = ((composer, work), {NUMERALS[at]: lengths[at] for at in range(4) if at != missing})

    rng.shuffle(rows)
    with open("library.csv", "w", encoding="utf-8", newline="") as file:
        writer = csv.writer(file, delimiter=";")
        writer.writerow(["Album", "Piste", "Compositeur", "Titre", "Interprètes", "Durée"])
        writer.writerows(rows)
    return albums


def write_list(albums):
    """Lists the most recorded works, each with a finale that's played alone, and returns them."""
    counts = collections.Counter(work for work, _ in albums.values())
    listed = [work for work, _ in counts.most_common(4_999)]
    with open("works.csv", "w", encoding="utf-8", newline="") as file:
        writer = csv.writer(file)
        writer.writerow(["composer", "work", "movements", "shortest"])
        for composer, work in listed:
            names = f"A. Auteur{composer} = André Plume{composer}"
            movements = "Allegro | Andante | Menuets = Menuet I + Menuet II | *Finale = Allegro"
            writer.writerow([names, f"Sinfonie Nr. {work}, Op. {work}", movements, 20])
        writer.writerow(["Sibelius", "Finlandia", 1, ""])
    return set(listed)


def wait_for(keyboard, text):
    start, screen = time.monotonic(), b""
    while text.encode() not in screen:
        assert select.select([keyboard], [], [], 120)[0], f"it didn't show {text}"
        screen += os.read(keyboard, 65536)
    print(f"{text}: {time.monotonic() - start:.2f} s")


def seconds(length):
    minutes, rest = length.split(":")
    return 60 * int(minutes) + int(rest)


def choose(arguments, opening, keys):
    """Returns the album that prints, the numeral and length of each of its tracks, and their starts."""
    keyboard, terminal = pty.openpty()
    fcntl.ioctl(terminal, termios.TIOCSWINSZ, struct.pack("4H", 24, 80, 0, 0))
    program = subprocess.Popen(
        [os.environ["PROGRAM"], "library.csv", *arguments],
        stdin=terminal,
        stdout=subprocess.PIPE,
        start_new_session=True,
        preexec_fn=lambda: fcntl.ioctl(0, termios.TIOCSCTTY, 0),
    )
    try:
        wait_for(keyboard, opening)
        os.write(keyboard, keys)
        wait_for(keyboard, "spare")
        os.write(keyboard, b"\r")

        # It can't end while the terminal's buffer is full.
        deadline = time.monotonic() + 60
        while program.poll() is None and time.monotonic() < deadline:
            if select.select([keyboard], [], [], 0.1)[0]:
                os.read(keyboard, 65536)
    finally:
        program.kill()

    assert program.wait() == 0
    heading, table = program.stdout.read().decode().split("\n\n")
    rows = [line.split() for line in table.splitlines()[1:]]
    tracks = [(row[-2], seconds(row[1])) for row in rows]
    return heading.splitlines()[2].removeprefix("Album: "), tracks, [seconds(row[0]) for row in rows]


albums = write_library()
whole = {album: list(tracks.values()) for album, (_, tracks) in albums.items() if len(tracks) == 4}
album, tracks, _ = choose([], "composers", b"/symph\r31:07\t")
assert sum(whole[album]) == max(sum(each) for each in whole.values() if sum(each) <= SLOT_SECONDS), album
assert tracks == [(f"{numeral}.", length) for numeral, length in zip(NUMERALS, whole[album])], tracks

# Under the shortest length of 20 minutes, a listed work only has its finale to offer.
listed = write_list(albums)
album, tracks, _ = choose(["--works", "works.csv"], "on line 5001", b"/sinfonie\r19:59\t")
longest = max(lengths["IV"] for work, lengths in albums.values() if work in listed)
assert albums[album][0] in listed and albums[album][1]["IV"] == longest, album
assert tracks == [("IV.", longest)], tracks

# Four tracks with the longest gap need three minutes more.
album, tracks, starts = choose(["--gap", "60", "--works", "works.csv"], "on line 5001", b"/symph\r31:07\t")
assert [length for _, length in tracks] == whole[album], tracks
assert starts == [sum(whole[album][:at]) + 60 * at for at in range(4)], starts
assert sum(whole[album]) == max(sum(each) for each in whole.values() if sum(each) + 180 <= SLOT_SECONDS), album

usage = subprocess.run([os.environ["PROGRAM"], "--help"], capture_output=True, text=True, check=True).stdout
assert "--gap SECONDS" in usage and "0 to 60" in usage, usage
