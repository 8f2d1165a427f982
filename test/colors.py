#!/usr/bin/env python3
"""Checks the colors that Chromium really paints, in the screenshots of site/src/photos.tests."""
import json
import struct
import subprocess
import sys
import zlib
from concurrent.futures import ProcessPoolExecutor


def take_photos(call):
    command = ["stet", "eval", "site/src/app.stet", "--json", "--for", "5m", "import ./photos", call]
    run = subprocess.run(command, capture_output=True, text=True)
    try:
        printed = json.loads(run.stdout)["lines"][-1]["cases"][0]["results"][0]
        # Stet prints a text in quotes, with its braces escaped.
        return json.loads(json.loads(printed.replace("\\{", "{").replace("\\}", "}")))
    except (ValueError, LookupError):
        sys.exit(f"{call} gave no photos:\n{run.stdout}\n{run.stderr}")


def predict(method, left, above, corner):
    """What a PNG's filter expects a byte to be, from its neighbors."""
    if method == 4:
        return min((left, above, corner), key=lambda byte: abs(left + above - corner - byte))
    return (0, left, above, (left + above) // 2)[method]


class Screenshot:
    def __init__(self, name):
        with open(f"tmp/screenshots/{name}.png", "rb") as file:
            png = file.read()
        width, height, _, color_type = struct.unpack(">IIBB", png[16:26])
        self.pixel_size = step = {2: 3, 6: 4}[color_type]
        packed, at = b"", 8
        while at < len(png):
            size, kind = struct.unpack(">I4s", png[at:at + 8])
            if kind == b"IDAT":
                packed += png[at + 8:at + 8 + size]
            at += size + 12

        # Filters look up and left, so the rows are kept with a border of zeros on those sides.
        data, row_size = zlib.decompress(packed), 1 + width * step
        self.rows = [bytes(step + width * step)]
        for start in range(0, height * row_size, row_size):
            row, above = bytearray(step) + data[start + 1:start + row_size], self.rows[-1]
            for i in range(step, len(row)):
                guess = predict(data[start], row[i - step], above[i], above[i - step])
                row[i] = (row[i] + guess) % 256
            self.rows.append(row)

    def colors(self, patch):
        starts = [((int(x) + 1) * self.pixel_size, int(y) + 1) for x, y in patch["pixels"]]
        return [tuple(self.rows[y][x:x + 3]) for x, y in starts]


def faults_in_last_map(photo):
    """Each tile has the color that the list gives its ring, or else the water's, and no other."""
    picture = Screenshot(photo["name"])
    meanings = {picture.colors(patch)[0]: patch["shows"] for patch in photo["legend"]}
    confirmed = 0
    for patch in photo["patches"]:
        seen = {meanings[color] for color in picture.colors(patch) if color in meanings}
        confirmed += patch["shows"] in seen
        if seen - {patch["shows"]}:
            yield f"{patch['place']} is {patch['shows']}, but is painted as {sorted(seen)}"

    # A name, a dune or the compass may be drawn over a tile.
    if confirmed < 0.95 * len(photo["patches"]):
        yield f"only {confirmed} of {len(photo['patches'])} tiles show their color"

    for patch in photo["junctions"]:
        if any(meanings.get(color) == "water" for color in picture.colors(patch)):
            yield f"the sea shows through {patch['place']}"


def faults_in_marks(photo):
    """Just the tiles that the sea would flood are mostly red, and those that lose their chain violet."""
    picture = Screenshot(photo["name"])
    for patch in photo["patches"]:
        colors = picture.colors(patch)
        is_red = 2 * sum(red - max(green, blue) > 60 for red, green, blue in colors) > len(colors)
        is_violet = 2 * sum(blue - red > 30 and red > green for red, green, blue in colors) > len(colors)
        if (is_red, is_violet) != (patch["shows"] == "marked", patch["shows"] == "unchained"):
            yield f"{patch['place']} should be {patch['shows']}, but has the colors {colors}"


def faults_in_playing_map(photo):
    """Each junction is paved all over, and nothing lies across the blue of a mill's number."""
    picture = Screenshot(photo["name"])
    for patch in photo["junctions"]:
        if set(picture.colors(patch)) != {(0xF0, 0xE3, 0xB8)}:
            yield f"{patch['place']} is hollow"

    for patch in photo["patches"]:
        if not all(blue - red > 40 for red, _, blue in picture.colors(patch)):
            yield f"the number of {patch['place']} is hidden: {picture.colors(patch)}"


def faults_in_forecast(photo):
    """Most of each field looks just as it does in a game without storms."""
    if photo["name"] == "farm-calm":
        return

    picture, plain = Screenshot(photo["name"]), Screenshot("farm-calm")
    unchanged = 0
    for patch in photo["patches"]:
        same = sum(a == b for a, b in zip(picture.colors(patch), plain.colors(patch)))
        unchanged += same == len(patch["pixels"])
        if 2 * same <= len(patch["pixels"]):
            yield f"the forecast hides {patch['place']}"

    if unchanged == len(photo["patches"]):
        yield "the forecast doesn't show"


def faults_in_stumps(photo):
    """Most of each stump's piles show, whatever else is on its tile, and no other tile has their color."""
    picture = Screenshot(photo["name"])
    for patch in photo["patches"]:
        piles = picture.colors(patch).count((0xCF, 0x92, 0x47))
        if piles < 2 if patch["shows"] == "stump" else piles > 0:
            yield f"{patch['place']} has {patch['shows']}, but {piles} piles show"

    if not any(patch["shows"] == "stump" for patch in photo["patches"]):
        yield "there's no stump to look for"


checks = {
    "photos.last_maps()": faults_in_last_map,
    "photos.flood_question()": faults_in_marks,
    "photos.playing_map()": faults_in_playing_map,
    "photos.forecast()": faults_in_forecast,
    "photos.stumps()": faults_in_stumps,
}


def faults_of(call, photo):
    return [f"{photo['name']}.png: {fault}" for fault in checks[call](photo)]


if __name__ == "__main__":
    # Reading a screenshot is slow, so that goes on while the next are being taken.
    with ProcessPoolExecutor() as pool:
        jobs = [pool.submit(faults_of, call, photo) for call in checks for photo in take_photos(call)]
        faults = [fault for job in jobs for fault in job.result()]
    sys.exit("\n".join(faults) or 0)
