#!/usr/bin/env python3
"""Plants each mistake in a copy of the project, and expects the named test to catch it.

Run it from the project's top, when the tests pass. An argument picks mistakes by name.
"""
import shutil
import subprocess
import sys
import tempfile
from concurrent.futures import ThreadPoolExecutor
from pathlib import Path

# The mistake, its file in site/src, the right text, the wrong text, and words of the test's title.
MISTAKES = [
    ("dark lighthouse", "draw/backdrop.stet", "night = 1 - glow.day * (1 - glow.cloud * 0.5)", "night = glow.day * 0", "the lighthouse shines"),
    ("no boulders", "draw/rock.stet", "rock.radius * 1.2", "rock.radius * 0", "a boulder shades"),
    ("no shadow on the wall", "draw/scene.stet", "point.x), sun,", "point.x), max(sun, 1),", "a boulder shades"),
    ("no shadow in the water", "draw/scene.stet", "color, sun,", "color, max(sun, 1),", "a boulder shades"),
    ("dyed sea", "draw/tint.stet", "cells[0]).with_alpha(0)", "cells[0]).with_alpha(1)", "a boulder shades"),
    ("water too high", "draw/section.stet", "return to_cells(stack.level())", "return to_cells(stack.level()) + 1", "a boulder shades"),
    ("water too low", "draw/section.stet", "return to_cells(stack.level())", "return to_cells(stack.level()) - 1", "a boulder shades"),
    ("mirrored signs", "signs.stet", 'left="{place?.sign.left else 0}px"', 'left="{760 - (place?.sign.left else 0)}px"', "a boulder shades"),
    ("no hot tint", "draw/tint.stet", "hot.at(severity)", "hot.at(severity).mix(refuge, 1)", "a boulder shades"),
    ("no fresh tint", "draw/tint.stet", "fresh.at(severity)", "fresh.at(severity).mix(refuge, 1)", "a shower grays"),
    ("tints deepen backward", "draw/tint.stet", "trouble.species_count - 1", "3 - trouble.species_count", "each trouble has"),
    ("salt lens reads heat", "draw/tint.stet", "F32(cell.salt)", "F32(cell.heat)", "each lens reads"),
    ("oxygen lens reads salt", "draw/tint.stet", "F32(cell.oxygen)", "F32(cell.salt)", "each lens reads"),
    ("no crust", "draw/section.stet", "crust: smoothstep", "crust: 0 * smoothstep", "a white crust"),
    ("crust under water", "draw/section.stet", "volume * 110", "volume * 11", "a white crust"),
    ("no weed", "draw/weeds.stet", "color.a * 0.92", "color.a * 0", "weed and crabs are drawn"),
    ("mirrored crabs", "draw/crabs.stet", "feet: pose.feet", "feet: vec2(112 - pose.feet.x, pose.feet.y)", "weed and crabs are drawn"),
    ("purple green crabs", "draw/crabs.stet", "rgb(0.25, 0.45, 0.04)", "rgb(0.36, 0.09, 0.55)", "out of the bucket"),
    ("green purple crabs", "draw/crabs.stet", "rgb(0.36, 0.09, 0.55)", "rgb(0.25, 0.45, 0.04)", "out of the bucket"),
    ("clear rain", "draw/specks.stet", "with_alpha(0.55)", "with_alpha(0)", "a shower grays"),
    ("clear steam", "draw/specks.stet", "(1 - risen) * 1.1", "(1 - risen) * 0", "among the specks"),
    ("clear bubbles", "draw/specks.stet", "risen) * 0.9", "risen) * 0", "among the specks"),
    ("clear chips", "draw/specks.stet", "smoothstep(1, 0.7, flown)", "0", "among the specks"),
    ("dead slider", "play.stet", "F32(@pan_percent) / 100", "F32(@pan_percent) / 100000", "a narrow window"),
    ("slider in a wide window", "play.stet", "F32(slab.width) - 1", "F32(slab.width) + 1", "a narrow window"),
    ("tools ignore the slider", "pointers.stet", "play.press(in_world(place))", "play.press(framing.to_world(framing.camera(-play.camera.size.x / play.camera.size.y, 0.3), place))", "a narrow window"),
    ("no marks", "draw/marks.stet", "tint.refuge.with_alpha(glow", "tint.refuge.with_alpha(0 * glow", "thin refuge"),
    ("marks under every tint", "draw/marks.stet", "lens != :refuges", "lens == :oxygen", "refuge shows, and"),
    ("crabs under the bold line", "draw/scene.stet", "underlines.map(mark => mark.thread())", "underlines", "show through its underline"),
    ("frozen wait", "frames.stet", "ripple_seconds(@steps_drawn)", "ripple_seconds(play.visit.seashore.sky.steps + @steps_drawn * 0)", "goes on moving"),
    ("no heap", "draw/crabs.stet", "feet: pose.feet", "feet: one.at()", "can be made out"),
    ("stray stems", "signs.stet", "{found.stem.left}px", "{found.stem.left + 60}px", "walled in two"),
    ("heat through dry rock", "life/exposure.stet", "coast.change(x, :layer)", "coast.change(x, :layer)\n  if coast.columns.get(x + 22) is some(far) and far.depth >= shore.least_depth {\n    degrees = far.cells[0].heat / far.cells[0].volume\n    coast.change(x, :warm(top, degrees, 2))\n  }", "through dry rock"),
    ("oxygen up through dry rock", "life/exposure.stet", "coast.change(x, :layer)", "coast.change(x, :layer)\n  if coast.columns.get(x - 22) is some(far) and far.depth >= shore.least_depth {\n    percent = far.cells[0].oxygen / far.cells[0].volume\n    coast.change(x, :aerate(top, percent, 2))\n  }", "through dry rock"),
    ("rain wears the rock", "life/exposure.stet", "  if coast.columns[x].depth == 0", "  if @rain > 0.5 { coast.change(x, :reshape(coast.columns[x].floor - 3)) }\n  if coast.columns[x].depth == 0", "every floor stays"),
]


def is_caught(mistake):
    name, file, right, wrong, title = mistake
    with tempfile.TemporaryDirectory() as folder:
        shutil.copy("package.stet", folder)
        shutil.copytree("site", Path(folder, "site"), ignore=shutil.ignore_patterns("tmp", "dist", ".*"))
        source = Path(folder, "site/src", file)
        text = source.read_text()
        assert text.count(right) == 1, f"{name}: {file} should have {right!r} just once"
        source.write_text(text.replace(right, wrong))
        run = subprocess.run(["stet", "test", "--only", title], cwd=folder, capture_output=True, text=True)

    # Only a failed expect counts, and not a mistake that doesn't compile.
    output = run.stdout + run.stderr
    caught = ': failed: "' in output and "| expect" in output
    print(f"caught  {name}" if caught else f"MISSED  {name}\n{output}", flush=True)
    return caught


chosen = [mistake for mistake in MISTAKES if not sys.argv[1:] or mistake[0] in sys.argv[1:]]
with ThreadPoolExecutor(3) as pool:
    results = list(pool.map(is_caught, chosen))
sys.exit(0 if results and all(results) else 1)
