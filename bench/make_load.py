"""Writes a large banding scheme's files: make_load.py PROGRAM FOLDER

`plan` stocks 14 colors, `older` has 5,000 older birds, `birds` is `older` after PROGRAM has issued
90,500 codes, and `seen` has a million sightings of those birds. It's the same every time.
"""
import random
import subprocess
import sys
from pathlib import Path

STOCK = "R O Y G B W K P M L S T U V".split()
CONFUSIONS = "confuse R O P\nconfuse G T\nfade B W\nfade Y S\n"
READ_AS = {"R": "OP", "O": "RP", "P": "RO", "G": "T", "T": "G", "B": "W", "Y": "S"}

rng = random.Random(2027)


def written(legs):
    return "/".join(",".join(leg) or "none" for leg in legs)


def places(legs):
    return [(leg, at) for leg in legs for at in range(len(leg))]


def suffer_mishap(legs):
    confusable = [(leg, at) for leg, at in places(legs) if leg[at] in READ_AS]
    kind = rng.choice(["lost", "swapped"] + ["misread"] * bool(confusable))
    if kind == "lost":
        leg, at = rng.choice(places(legs))
        del leg[at]
    elif kind == "swapped":
        legs.reverse()
    else:
        leg, at = rng.choice(confusable)
        leg[at] = rng.choice(READ_AS[leg[at]])


def sighting_of(code):
    legs = [leg.split(",") for leg in code.split("/")]
    if rng.random() < 0.2:
        suffer_mishap(legs)

    percent = rng.randrange(100)
    if 70 <= percent < 96:
        for leg, at in rng.sample(places(legs), 1 if percent < 90 else 2):
            leg[at] = "?"
    elif 96 <= percent < 99:
        rng.choice(legs)[-1] = "*"
    elif percent == 99:
        rng.choice(legs)[:] = ["*"]
    return written(legs)


program, folder = sys.argv[1], Path(sys.argv[2])
(folder / "plan").write_text(f"stock {' '.join(STOCK)}\nbands 3 3\n{CONFUSIONS}")
old = "".join(
    f"old-{number} {written(rng.choices(STOCK, k=rng.choice([2, 3])) for _ in range(2))}\n"
    for number in range(1, 5001)
)
(folder / "older").write_text(old)
(folder / "birds").write_text(old)
for count in "90000", "500":
    command = [program, "issue", folder / "plan", folder / "birds", count]
    subprocess.run(command, stdout=subprocess.DEVNULL, check=True)

codes = [line.split()[1] for line in (folder / "birds").read_text().splitlines()]
(folder / "seen").write_text("".join(sighting_of(rng.choice(codes)) + "\n" for _ in range(10**6)))
