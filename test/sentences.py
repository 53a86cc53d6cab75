#!/usr/bin/env python3
"""Measures the built program's pictures in Chromium. Each row of a sentence has to lie inside its
card, the box of warnings or the picture."""
import html
import itertools
import os
import pathlib
import random
import shutil
import string
import subprocess
import sys

# Lists the rows that stick out. A row belongs to the last box that was drawn behind it.
MEASURE = """<script>
const found = [];
for (const picture of document.querySelectorAll("svg")) {
  const sheet = picture.getBoundingClientRect();
  let box = sheet;
  for (const shape of picture.querySelectorAll(".panel, .caveats, text:not(.code)")) {
    const place = shape.getBoundingClientRect();
    if (shape.tagName == "rect") box = place;
    else if (shape.closest(".lock")) continue;
    else if (place.right > Math.min(box.right, sheet.right)) found.push(shape.textContent);
  }
}
document.body.textContent = "Outside:" + found.map(row => "\\n" + row).join("");
</script>"""


def draw(lines, options=()):
    log = "".join(line + "\n" for line in lines).encode()
    command = [os.environ["PROGRAM"], *options]
    return subprocess.run(command, input=log, capture_output=True, check=True).stdout.decode()


def rows_outside(pictures):
    page = pathlib.Path("page.html").resolve()
    page.write_text(f"<meta charset=utf-8><body>{'<br>'.join(pictures)}{MEASURE}", "utf-8")
    command = ["chromium", "--headless", "--user-data-dir=profile", "--dump-dom", page.as_uri()]
    if os.environ.get("STET_NO_BROWSER_SANDBOX") or os.geteuid() == 0:
        command.append("--no-sandbox")
    shown = subprocess.run(command, capture_output=True, check=True, timeout=120).stdout.decode()
    return html.unescape(shown.split("<body>Outside:")[1].split("</body>")[0]).split("\n")[1:]


def near_miss(g, a, b, task):
    """A log whose last caption is `a → b, without g, in task TASK`."""
    lines = [f"t take {g}", f"t take {b}", f"t take {a}", f"t release {b}", f"t take {b}"]
    return lines + [f"t release {a}", f"t release {b}", f"{task} take {a}", f"{task} take {b}"]


def wordy_picture(name):
    """A picture with names in every kind of sentence. `name()` gives a new one at each call."""
    g, a, b, task, doubted, prefix = (name() for _ in range(6))
    lines = near_miss(g, a, b, task)
    for outer in [name(), doubted, prefix + "1"]:
        first, second = name(), name()
        for path in [(outer, first, second), (outer, second, first)]:
            lines += [f"u {verb} {lock}" for verb in ["take", "release"] for lock in path]
    lines += [f"{task} take {doubted}", f"{task} take {doubted}"]
    options = [f"--class={each}*" for each in [prefix] + [name() for _ in range(5)]]
    return draw(lines, options + [f"--hide={name()}" for _ in range(6)])


def namer(letters, longest):
    count = itertools.count()
    return lambda: f"{next(count)}_" + "".join(rng.choices(letters, k=rng.randint(1, longest)))


if not shutil.which("chromium"):
    pathlib.Path(os.environ["SKIP_FILE"]).write_text("Chromium isn't installed.")
    sys.exit()

names = ["MEMORY_MAPPER", "GLOBAL_FRAME_ALLOCATOR", "KERNEL_MEMORY_MANAGER", "worker12"]
pictures = [draw(near_miss(*names))]

# Names of one letter show that letter's width, and the longest need several rows. The letters
# outside ASCII are the widest of their kinds, and a control character is shown as a sign.
rng = random.Random(1)
visible_ascii = string.ascii_letters + string.digits + string.punctuation
for letter in visible_ascii + "ŒЉѼǄ‱→锁😀\x01":
    pictures.append(wordy_picture(namer(letter, 200)))
for letters in [string.ascii_uppercase + "_", string.ascii_lowercase + "_", "Wi", "ЖШЩЮ"]:
    pictures += [wordy_picture(namer(letters, longest)) for longest in range(10, 60, 5)]

outside = rows_outside(pictures)
assert not outside, f"{len(outside)} rows stick out, such as {outside[:3]}"
