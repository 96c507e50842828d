#!/usr/bin/env python3
"""Imports and exports large comics with the built program, $PROGRAM, on a pseudo-terminal.

It then checks the exported files against the rules, with none of the program's code.
"""
import csv
import fcntl
import itertools
import json
import os
import pty
import random
import struct
import subprocess
import termios
import time
import unicodedata

WORDS = "y où non déjà źdźbło WOW! vielleicht ¿Entiendes? Geschwindigkeit l’été şimdi, nu.".split()
MARKED = "y où dé|jà WOW! viel|leicht Ge|schwin|dig|keit Leucht|turm|wär|ter|ge|hil|fe nu."
MARKED_WORDS = MARKED.replace("|", "\xad").split()
rng = random.Random(1)

# The house font has 55,000 characters and 2,048 units to the em, but no Ł.
WIDTHS = {chr(code): 900 + code * 37 % 700 for code in range(32, 0xD800) if chr(code) != "Ł"}
HOUSE_KEYS = b"Fhouse.ttf\rC{\t\t)"


def house_ttf():
    def numbers(form, *values):
        return struct.pack(f">{len(values)}{form}", *values)

    groups = [n for glyph, char in enumerate(WIDTHS, 1) for n in (ord(char), ord(char), glyph)]
    header = numbers("I", 12, 12 << 16, 16 + 4 * len(groups), 0, len(WIDTHS))
    tables = {
        b"cmap": numbers("H", 0, 1, 3, 10) + header + numbers("I", *groups),
        b"head": bytes(18) + numbers("H", 2048) + bytes(34),
        b"hhea": bytes(34) + numbers("H", 1 + len(WIDTHS)),
        b"hmtx": numbers("I", 0, *(width << 16 for width in WIDTHS.values())),
        b"maxp": numbers("H", 0, 0x5000, 1 + len(WIDTHS)),
    }
    file, start = b"OTTO" + numbers("H", len(tables), 64, 2, 16), 12 + 16 * len(tables)
    for tag, table in tables.items():
        file += tag + numbers("I", 0, start, len(table))
        start += len(table)
    return file + b"".join(tables.values())


def box(left, top, width, height):
    return {"left": left, "top": top, "width": width, "height": height}


def balloon(left, top, face):
    speaker = {"x": face["left"] + 8, "y": face["top"] + 8}
    return {"oval": {"box": box(left, top, 20, 12)}, "speaker": speaker}


def crowded_page():
    """Six panels, each with three faces and three balloons."""
    page = {"width": 170, "height": 260, "panels": [], "faces": []}
    for top in (10, 91, 172):
        for left in (10, 87):
            faces = [box(left + 3 + 24 * i, top + rng.randint(30, 55), 18, 20) for i in range(3)]
            balloons = [
                balloon(left + 2 + 24 * i, top + 2 + 4 * i + rng.randint(0, 5), faces[i])
                for i in range(3)
            ]
            page["faces"] += faces
            page["panels"].append({"frame": box(left, top, 73, 77), "balloons": balloons})
    return page


def largest_page():
    """One panel a metre square, with a face below its balloon."""
    face = box(400, 560, 200, 200)
    panel = {"frame": box(0, 0, 1000, 1000), "balloons": [balloon(490, 490, face)]}
    return {"width": 1000, "height": 1000, "panels": [panel], "faces": [face]}


def splash_page():
    """One panel that fills an ordinary page, so that a budget runs to hundreds of words."""
    face = box(60, 200, 40, 40)
    panel = {"frame": box(10, 10, 150, 240), "balloons": [balloon(70, 100, face)]}
    return {"width": 170, "height": 260, "panels": [panel], "faces": [face]}


def type_keys(folder, keys):
    keyboard, terminal = pty.openpty()
    fcntl.ioctl(terminal, termios.TIOCSWINSZ, struct.pack("4H", 50, 160, 0, 0))
    program = subprocess.Popen([os.environ["PROGRAM"], folder], stdin=terminal, stdout=terminal)
    os.close(terminal)
    screen = b""
    while b"Script" not in screen:
        screen += os.read(keyboard, 4096)

    os.write(keyboard, keys)
    try:
        while os.read(keyboard, 4096):
            pass
    except OSError:
        pass  # On Linux, this is how a read says that the program has closed the terminal.
    assert program.wait() == 0


def covers(oval, face):
    a, b = oval["width"] / 2, oval["height"] / 2
    x, y = oval["left"] + a, oval["top"] + b
    dx = max(face["left"] - x, x - face["left"] - face["width"], 0)
    dy = max(face["top"] - y, y - face["top"] - face["height"], 0)
    return (dx / a) ** 2 + (dy / b) ** 2 < 1 - 1e-12


def is_inside(inner, outer):
    return all(
        outer[start] <= inner[start] and inner[start] + inner[size] <= outer[start] + outer[size]
        for start, size in (("left", "width"), ("top", "height"))
    )


def is_read_first(a, b):
    if abs(a["top"] - b["top"]) < 4:
        return (a["left"], a["top"]) < (b["left"], b["top"])
    return a["top"] < b["top"]


def check_house_lettering(placed, line_spacing):
    lines = [unicodedata.normalize("NFC", line).replace("\xad", "") for line in placed["lines"]]
    assert placed["missing"] == (["Ł"] if "Ł" in "".join(lines) else [])
    assert ("missing_characters" in placed["flags"]) == bool(placed["missing"])
    em = placed["type_size"] * 25.4 / 72
    for at, line in enumerate(lines if placed["fits"] else []):
        across = sum(WIDTHS.get(char, 2048) for char in line) / 2048 * em
        down = (abs(2 * at + 1 - len(lines)) + 1) * line_spacing * em
        assert (across / placed["oval"]["width"]) ** 2 + (down / placed["oval"]["height"]) ** 2 < 1


def check_language(folder, code, pages, script):
    with open(f"{folder}/export/{code}.placements.json", encoding="utf-8") as file:
        placements = json.load(file)
    with open(f"{folder}/export/{code}.budgets.csv", encoding="utf-8-sig") as file:
        budgets = {
            (int(row["page"]), int(row["panel"]), int(row["balloon"])): int(row["budget"])
            for row in csv.DictReader(file)
        }

    texts = {}
    for page in placements["pages"]:
        faces = pages[page["page"] - 1]["faces"]
        for panel in page["panels"]:
            pairs = itertools.combinations([each["oval"] for each in panel["balloons"]], 2)
            assert panel["out_of_order"] == (not all(is_read_first(*pair) for pair in pairs))
            for each in panel["balloons"]:
                key = (page["page"], panel["panel"], each["balloon"])
                # No text here has an ordinary hyphen.
                texts[key] = " ".join(each["lines"]).replace("- ", "\xad")
                assert each["fits"] or "-" not in "".join(each["lines"]), key
                assert is_inside(each["oval"], panel["frame"]), key
                assert not any(covers(each["oval"], face) for face in faces), key
                assert each["fits"] == (key not in budgets), key
                assert each["fits"] or budgets[key] < len(script[key][code]), key
                if "font" in placements:
                    check_house_lettering(each, placements["line_spacing"])
    letter = str.upper if placements["capitals"] else str
    assert texts == {key: letter(row[code]) for key, row in script.items()}
    return budgets


def import_and_export(folder, codes, pages, script):
    """Returns each language's budgets."""
    with open(f"{folder}/script.csv", "w", encoding="utf-8", newline="") as file:
        writer = csv.writer(file)
        writer.writerow(["page", "panel", "balloon", *codes])
        writer.writerows([*key, *row.values()] for key, row in script.items())

    start = time.monotonic()
    type_keys(folder, b"ilIneq")
    seconds = time.monotonic() - start
    budgets = {code: check_language(folder, code, pages, script) for code in codes}
    too_long = sum(map(len, budgets.values()))
    print(f"{folder}: {too_long} of {len(script) * len(codes)} lines too long, {seconds:.1f} s")
    return budgets


def cut_within(text, budget):
    """Ends the text at one of the last three words that the budget allows."""
    ends = [at for at, char in enumerate(text[: budget + 1]) if char == " "]
    return text[: rng.choice(ends[-3:])] if ends else text[:budget]


def run(folder, pages, codes, word_counts, has_house_style=False, words=WORDS):
    script = {
        (p, n, b): {code: " ".join(rng.choices(words, k=rng.choice(word_counts))) for code in codes}
        for p, page in enumerate(pages, 1)
        for n, panel in enumerate(page["panels"], 1)
        for b in range(1, len(panel["balloons"]) + 1)
    }
    os.mkdir(folder)
    with open(f"{folder}/comic.json", "w") as file:
        json.dump({"languages": [{"code": codes[0]}], "pages": pages}, file)

    # The languages that the import adds start with the original's lettering.
    if has_house_style:
        with open(f"{folder}/house.ttf", "wb") as file:
            file.write(house_ttf())
        type_keys(folder, HOUSE_KEYS + b"q")

    # The translators shorten every line by its budget, and then none may be too long. A row that
    # has a new original would be left out, so that stays as it is.
    budgets = import_and_export(folder, codes, pages, script)
    for code in codes[1:]:
        for key, budget in budgets[code].items():
            script[key][code] = cut_within(script[key][code], budget)
    budgets = import_and_export(folder, codes, pages, script)
    assert not any(budgets[code] for code in codes[1:])
    with open(f"{folder}/export/{codes[-1]}.placements.json", encoding="utf-8") as file:
        placements = json.load(file)
    lettering = [placements.get(field) for field in ("font", "capitals", "line_spacing")]
    assert lettering == (["house.ttf", True, 1.15] if has_house_style else [None, False, 1.2])


def undo_an_exported_sheet(folder):
    """Each German line is reworded, exported and undone, and the sheet comes back after a restart."""

    def exported():
        with open(f"{folder}/export/script.csv", encoding="utf-8-sig", newline="") as file:
            return list(csv.DictReader(file))

    right = exported()
    wrong = [{**row, "de": f"Falsch {at}"} for at, row in enumerate(right)]
    with open(f"{folder}/script.csv", "w", encoding="utf-8", newline="") as file:
        writer = csv.DictWriter(file, right[0].keys())
        writer.writeheader()
        writer.writerows(wrong)

    type_keys(folder, b"ieuq")
    assert exported() == wrong
    type_keys(folder, b"i\req")
    assert exported() == right


run("album", [crowded_page() for _ in range(200)], "en de fr es pl".split(), range(1, 21))
undo_an_exported_sheet("album")
run("poster", [largest_page()], ["en", "de"], [500])
run("pasted", [crowded_page()], ["en", "de"], [2000])
run("splash", [splash_page()], ["en", "de"], [2000])
run("house-album", [crowded_page() for _ in range(100)], "en de pl".split(), range(1, 13), True)
run("house-splash", [splash_page()], ["en", "de"], [2000], True)
album = [crowded_page() for _ in range(100)]
run("marked-album", album, ["en", "de"], range(1, 13), True, MARKED_WORDS)
run("marked-poster", [largest_page()], ["en", "de"], [500], words=MARKED_WORDS)
run("marked-splash", [splash_page()], ["en", "de"], [2000], words=MARKED_WORDS)
run("one-word", [splash_page()], ["en", "de"], [1], words=["\xad".join(["Donau"] * 400)])
