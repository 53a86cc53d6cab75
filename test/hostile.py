#!/usr/bin/env python3
"""Gives the built program names with every byte in them, and reads its picture with a real XML
parser. Each arrow's tag has to be the number of a line that took the lock that it points at."""
import os
import subprocess
import xml.etree.ElementTree as ElementTree

SVG = "{http://www.w3.org/2000/svg}"

odd_bytes = [bytes([byte]) for byte in range(256) if not bytes([byte]).isspace()]
markup = [b"</text><script>x</script>", b"]]>", b"<!--", b"&#0;", "\uffff".encode(), b"W" * 5000]
lines = []
for number, odd in enumerate(odd_bytes + markup):
    first, second = b"a%d-%s" % (number, odd), b"b%d-%s" % (number, odd)
    for path in [(first, second), (second, first)]:
        for verb in [b"take", b"release"]:
            lines += [b"t%s %s %s" % (odd, verb, lock) for lock in path]

command = [os.environ["PROGRAM"], "--enlarge", "1000"]
result = subprocess.run(command, input=b"\r\n".join(lines), capture_output=True, check=True)
picture = ElementTree.fromstring(result.stdout)
assert not list(picture.iter(SVG + "script"))

arrows = [group for group in picture.iter(SVG + "g") if group.find(SVG + "path") is not None]
cited = [arrow for arrow in arrows if arrow.find(SVG + "title") is not None]
assert len(cited) == 2 * len(odd_bytes + markup), len(cited)
for arrow in cited:
    held, taken = [name.split("-")[0] for name in arrow.find(SVG + "title").text.split(" → ")]
    number = int(arrow.find(f"{SVG}g/{SVG}text").text)
    assert b" take %s-" % taken.encode() in lines[number - 1], number
    assert b" take %s-" % held.encode() in lines[number - 2], number

# The names that are given to --hide are in the picture too. No argument can hold a NUL.
names = [b"a%d-%s" % each for each in enumerate(odd_bytes + markup) if each[1] != b"\0"]
command += [b"--hide=" + name for name in names]
result = subprocess.run(command, input=b"\r\n".join(lines), capture_output=True, check=True)
picture = ElementTree.fromstring(result.stdout)
assert not list(picture.iter(SVG + "script"))
prose = " ".join(text.text for text in picture.iter(SVG + "text"))
assert prose.count("(2 arrows)") == len(names), prose.count("(2 arrows)")
