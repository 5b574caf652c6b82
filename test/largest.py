#!/usr/bin/env python3
"""Works the largest rounds and jars in the built program, and recounts what it saves."""
import re
from itertools import groupby
from pathlib import Path

from terminal import DROP_WAITING, OPEN_FORM, QUIT, TAKE_BACK, Run

USES = {"sc": 1, "inc": 1, "dec": 2}
MAKES = {"sc": 1, "inc": 2, "dec": 1}

GAUGE = "20 sts, 20 rnds per 10 cm"

# The largest jar that the form accepts in that gauge, with as many shoulders as it can have.
LARGEST_PROFILE = (
    "150 at 0, 3 at 0.51, 150 at 1.52, 3 at 2.53, 150 at 3.54, 3 at 4.55, 150 at 5.56, 3 at 6.57, "
    "150 at 7.58, 3 at 8.59, 150 at 9.6, 150 at 100"
)
LARGEST_JAR_HEADER = (
    f"Crochet a Jar by Numbers: My jar\nGauge: {GAUGE}\nAround at each height: {LARGEST_PROFILE}\n"
)

# 6,180 to 9,999 is near the golden ratio, where an even round repeats least.
LARGEST_COUNTS = [9999, 5000, 6180, 9999, 9998, 9999]


def run(file, keys):
    """Starts the program on the file, types the keys and quits."""
    program = Run(file, seconds_to_wait=120)
    program.type(keys + QUIT)
    assert program.wait_for_exit() == 0, program.output[-300:]


def append(file, text):
    file.write_text(file.read_text() + text)


def stitches(shorthand):
    flat = re.sub(r"\(([^)]*)\) x(\d+)", lambda m: ", ".join([m[1]] * int(m[2])), shorthand)
    return [name for n, name in re.findall(r"(\d*) ?(sc|inc|dec)", flat) for _ in range(int(n or 1))]


def checked_counts(file):
    counts = []
    lines = re.findall(r"^Rnds? (\d+)(?:-(\d+))?: (.*) \((\d+)\)$", file.read_text(), re.M)
    for first, last, shorthand, count in lines:
        worked = stitches(shorthand)
        uses = sum(USES[name] for name in worked)
        assert sum(MAKES[name] for name in worked) == int(count), shorthand
        for number in range(int(first), int(last or first) + 1):
            assert number == len(counts) + 1, number
            assert not counts or uses == counts[-1], shorthand
            counts.append(int(count))
    return counts


def even_round(uses, makes):
    size, change = min(uses, makes), abs(makes - uses)
    shaping = "inc" if makes > uses else "dec"
    names = [shaping if index * change % size < change else "sc" for index in range(size)]
    return ", ".join(f"{len(list(same))} {name}" for name, same in groupby(names))


def write_200_large_rounds(file):
    """Returns their counts."""
    counts = LARGEST_COUNTS + [9999] * 194
    rounds = [even_round(uses, makes) for uses, makes in zip(counts[:1] + counts, counts)]
    lines = [f"Rnd {number}: {shorthand}\n" for number, shorthand in enumerate(rounds, 1)]
    file.write_text("Crochet a Jar by Numbers: Honey pot\n" + "".join(lines))
    return counts


def follow_with_tab(file, profile, presses):
    run(file, f"{OPEN_FORM}{GAUGE}\t{profile}\r" + "\t\r" * presses)


def largest_rounds_are_suggested_taken_back_and_worked_again(file):
    run(file, "".join(f"{count}\t\r" for count in LARGEST_COUNTS))
    assert checked_counts(file) == LARGEST_COUNTS
    run(file, TAKE_BACK * len(LARGEST_COUNTS))
    assert checked_counts(file) == []
    run(file, "\r" * len(LARGEST_COUNTS))
    assert checked_counts(file) == LARGEST_COUNTS


def a_round_is_added_to_200_large_ones(file):
    counts = write_200_large_rounds(file)
    run(file, "dec, 9997 sc\r")
    assert checked_counts(file) == counts + [9998]


def one_of_200_waiting_rounds_is_worked_and_the_rest_dropped(file):
    counts = write_200_large_rounds(file)
    append(file, "Rnd 201: dec, 9997 sc (9998)\n\nTaken back, to work again:\n" + "- 9998 sc\n" * 200)
    run(file, "\r")
    assert checked_counts(file) == counts + [9998] * 2
    assert file.read_text().endswith("again:\n" + "- 9998 sc\n" * 199)

    for presses, left in [(1, 199), (2, 0)]:
        run(file, DROP_WAITING * presses)
        assert file.read_text().count("\n- ") == left


def tab_alone_makes_the_largest_jar(file):
    follow_with_tab(file, LARGEST_PROFILE, presses=800)
    counts = checked_counts(file)
    assert counts[-1] == 300 and all(abs(b - a) <= 6 for a, b in zip([0] + counts, counts))
    assert f"\nAround at each height: {LARGEST_PROFILE}\n" in file.read_text()
    assert file.read_text().endswith("\nFasten off.\n")


def tab_heads_for_the_largest_jar_from_the_largest_round(file):
    """That's where it has the most ways back to the outline to choose among."""
    file.write_text(LARGEST_JAR_HEADER + "Rnd 1: 9999 sc\n")
    run(file, "\t\r" * 3)
    assert checked_counts(file) == [9999, 9993, 9987, 9981]


def a_full_line_takes_no_more_rounds_and_still_opens(file):
    file.write_text(LARGEST_JAR_HEADER + "Rnd 1: 9999 sc\nRnds 2-201: 9999 sc\n")
    for rest in ["Rnd 202", "Rnds 202-203"]:
        run(file, "9999 sc\r")
        assert f"\nRnds 2-201: 9999 sc (9999)\n{rest}: 9999 sc (9999)\n" in file.read_text()
    assert checked_counts(file) == [9999] * 203


def the_tallest_and_widest_wall_closes_to_the_narrowest_mouth(file):
    follow_with_tab(file, "150 at 0, 150 at 99.99, 3 at 100", presses=310)
    assert checked_counts(file)[-50:] == list(range(298, 6, -6)) + [6]
    assert file.read_text().endswith("(6)\n\nFasten off.\n")


# Each check starts with no file, so any of them can run alone.
for check in [
    largest_rounds_are_suggested_taken_back_and_worked_again,
    a_round_is_added_to_200_large_ones,
    one_of_200_waiting_rounds_is_worked_and_the_rest_dropped,
    tab_alone_makes_the_largest_jar,
    tab_heads_for_the_largest_jar_from_the_largest_round,
    a_full_line_takes_no_more_rounds_and_still_opens,
    the_tallest_and_widest_wall_closes_to_the_narrowest_mouth,
]:
    check(Path(f"{check.__name__}.txt"))
