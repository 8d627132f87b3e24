#!/usr/bin/env python3
"""Tangles the usual record in symbolic links, and checks $PROGRAM against where they really lead.

Only the built program shows what the runtime prints when a path breaks the limits.
"""
import os
import pathlib
import random
import subprocess

rng = random.Random(0)
refusals = 0
for case in range(400):
    top = pathlib.Path(str(case)).resolve()
    usual = top / "home/.local/share/drips"
    usual.parent.mkdir(parents=True)
    folder = rng.choice([usual, top / "moved"])
    if folder != usual:
        usual.symlink_to(folder)

    # The other folder's name begins with this one's.
    inside, outside = [folder, folder / "sub"], [folder.with_name(folder.name + "2"), folder.parent]
    for place in inside + outside:
        place.mkdir(exist_ok=True)
    real = rng.choice(inside + outside) / "real.json"
    if rng.random() < 0.8:
        real.write_text('{"best_scores":[45]}')

    def make_link(link, target):
        relative = os.path.relpath(target, link.parent)
        link.symlink_to(rng.choice([
            target,
            relative,
            f"./../{link.parent.name}//{relative}",
            f"{usual}/{os.path.relpath(target, folder)}",
        ]))
        return link

    # Each step is a link to the file so far, or to the folder that it's in. The game can't see a
    # link that's outside, so it only finds its way back to a file that exists (README.md).
    target = real
    places = inside + outside if real.exists() or real.parent in outside else inside
    for step in range(rng.randrange(3)):
        if rng.random() < 0.5:
            target = make_link(rng.choice(inside) / f"file{step}", target)
        else:
            target = make_link(rng.choice(places) / f"folder{step}", target.parent) / target.name
    make_link(folder / "week.json", target)
    assert (usual / "week.json").resolve() == real

    name = rng.choice([None, usual / "week.json", os.path.relpath(usual / "week.json")])
    game = subprocess.run(
        [os.environ["PROGRAM"], "--week", *(["--save", name] if name else [])],
        env={"HOME": str(top / "home")}, stdin=subprocess.DEVNULL, capture_output=True, text=True, timeout=20,
    )

    lines = game.stderr.splitlines()
    assert game.returncode == 1 and len(lines) == 1, (case, lines)
    if real.parent in outside:
        refusals += 1
        assert all(words in lines[0] for words in ["week.json", "is a link", "--save"]), (case, lines)
    else:
        # It has read the record, and got as far as the screen.
        assert "can't use the terminal" in lines[0], (case, lines)

assert 100 < refusals < 300
