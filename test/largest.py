#!/usr/bin/env python3
"""Works the largest rounds in the built program, on a pseudo-terminal, and recounts what it saves."""
import fcntl
import os
import pty
import re
import select
import struct
import termios
import time

USES = {"sc": 1, "inc": 1, "dec": 2}
MAKES = {"sc": 1, "inc": 2, "dec": 1}
QUIT = "\x11"
TAKE_BACK = "\x1a"
DROP = "\x18"
MEASURE = "\x0f"


def run(keys):
    """Types the keys once the screen is up, and returns the exit code."""
    child, terminal = pty.fork()
    if child == 0:
        fcntl.ioctl(0, termios.TIOCSWINSZ, struct.pack("HHHH", 24, 80, 0, 0))
        os.execve(os.environ["PROGRAM"], ["jar", "big.txt"], {**os.environ, "TERM": "xterm"})

    deadline = time.monotonic() + 120
    while select.select([terminal], [], [], max(deadline - time.monotonic(), 0))[0]:
        try:
            output = os.read(terminal, 65536)
        except OSError:  # This is how Linux reports the end.
            output = b""
        if not output:
            return os.waitstatus_to_exitcode(os.waitpid(child, 0)[1])
        if keys and b"Round" in output:
            os.write(terminal, keys.encode())
            keys = ""

    os.kill(child, 9)
    raise SystemExit("it didn't end in time")


def stitches(shorthand):
    flat = re.sub(r"\(([^)]*)\) x(\d+)", lambda m: ", ".join([m[1]] * int(m[2])), shorthand)
    return [name for n, name in re.findall(r"(\d*) ?(sc|inc|dec)", flat) for _ in range(int(n or 1))]


def checked_counts():
    counts = []
    with open("big.txt") as saved:
        lines = re.findall(r"^Rnds? (\d+)(?:-(\d+))?: (.*) \((\d+)\)$", saved.read(), re.M)
    for first, last, shorthand, count in lines:
        worked = stitches(shorthand)
        uses = sum(USES[name] for name in worked)
        assert sum(MAKES[name] for name in worked) == int(count), shorthand
        for number in range(int(first), int(last or first) + 1):
            assert number == len(counts) + 1, number
            assert not counts or uses == counts[-1], shorthand
            counts.append(int(count))
    return counts


# 6,180 to 9,999 is near the golden ratio, where an even round repeats least.
wanted = [9999, 5000, 6180, 9999, 9998, 9999]
assert run("".join(f"{count}\t\r" for count in wanted) + QUIT) == 0
assert checked_counts() == wanted

assert run(TAKE_BACK * len(wanted) + QUIT) == 0
assert checked_counts() == []
assert run("\r" * len(wanted) + QUIT) == 0
assert checked_counts() == wanted

with open("big.txt", "a") as pattern:
    pattern.writelines(f"Rnd {number}: 9999 sc (9999)\n" for number in range(7, 201))
assert run("dec, 9997 sc\r" + QUIT) == 0
assert checked_counts() == wanted + [9999] * 194 + [9998]

with open("big.txt", "a") as pattern:
    pattern.write("\nTaken back, to work again:\n" + "- 9998 sc\n" * 200)
assert run("\r" + QUIT) == 0
assert checked_counts() == wanted + [9999] * 194 + [9998] * 2
with open("big.txt") as saved:
    assert saved.read().endswith("again:\n" + "- 9998 sc\n" * 199)

for presses, left in [(1, 199), (2, 0)]:
    assert run(DROP * presses + QUIT) == 0
    with open("big.txt") as saved:
        assert saved.read().count("\n- ") == left

# The largest jar that the form accepts, with as many shoulders as it can have. Tab alone makes it.
os.remove("big.txt")
profile = (
    "150 at 0, 3 at 0.51, 150 at 1.52, 3 at 2.53, 150 at 3.54, 3 at 4.55, 150 at 5.56, 3 at 6.57, "
    "150 at 7.58, 3 at 8.59, 150 at 9.6, 150 at 100"
)
assert run(f"{MEASURE}20 sts, 20 rnds per 10 cm\t{profile}\r" + "\t\r" * 800 + QUIT) == 0
counts = checked_counts()
assert counts[-1] == 300 and all(abs(b - a) <= 6 for a, b in zip([0] + counts, counts))
with open("big.txt") as saved:
    text = saved.read()
assert f"\nAround at each height: {profile}\n" in text and text.endswith("\nFasten off.\n")

# From the largest round, Tab has the most ways back to that outline to choose among.
with open("big.txt", "w") as pattern:
    pattern.write(text[: text.index("Rnd 1:")] + "Rnd 1: 9999 sc\n")
assert run("\t\r" * 3 + QUIT) == 0
assert checked_counts() == [9999, 9993, 9987, 9981]

# The longest line of the largest rounds has no room for more, and the file still opens after them.
with open("big.txt", "w") as pattern:
    pattern.write(text[: text.index("Rnd 1:")] + "Rnd 1: 9999 sc\nRnds 2-201: 9999 sc\n")
for rest in ["Rnd 202", "Rnds 202-203"]:
    assert run("9999 sc\r" + QUIT) == 0
    with open("big.txt") as saved:
        assert f"\nRnds 2-201: 9999 sc (9999)\n{rest}: 9999 sc (9999)\n" in saved.read()
assert checked_counts() == [9999] * 203

# The tallest and widest wall closes to the narrowest mouth, once it's high enough.
os.remove("big.txt")
profile = "150 at 0, 150 at 99.99, 3 at 100"
assert run(f"{MEASURE}20 sts, 20 rnds per 10 cm\t{profile}\r" + "\t\r" * 310 + QUIT) == 0
assert checked_counts()[-50:] == list(range(298, 6, -6)) + [6]
with open("big.txt") as saved:
    assert saved.read().endswith("(6)\n\nFasten off.\n")
