#!/usr/bin/env python3
# Runs large and hard dishes through the built program, and reads each result as XML.
import collections
import os
import random
import subprocess
import xml.etree.ElementTree as ElementTree


def marks(lines):
    """Counts the classes of the options, links and arcs' tags in the picture, without its panels."""
    text = "\n".join(["Dish: Test <&> \uffff"] + lines)
    run = subprocess.run([os.environ["PROGRAM"]], input=text.encode(), capture_output=True)
    assert run.returncode == 0, run.stderr
    group = "{http://www.w3.org/2000/svg}g"
    picture = ElementTree.fromstring(run.stdout).find(group)
    return collections.Counter(element.get("class") for element in picture.iter(group))


def check(lines):
    """Returns the exit code and the lines of --check."""
    text = "\n".join(["Dish: Test"] + lines)
    run = subprocess.run([os.environ["PROGRAM"], "--check"], input=text.encode(), capture_output=True)
    assert not run.stderr, run.stderr
    return run.returncode, run.stdout.decode().splitlines()


def total(counts, kind):
    return sum(count for name, count in counts.items() if name and name.startswith(kind))


def random_dish(groups, rules):
    rng = random.Random(1)
    lines = []
    for group in range(groups):
        lines.append(f"G{group}: pick {rng.choice(['1', '1 to 2', 'up to 3', 'any'])}")
        lines += [f" o{group * 10 + at}" for at in range(10)]
    for _ in range(rules):
        a, b = rng.sample(range(groups * 10), 2)
        lines.append(f"o{a} {rng.choice(['needs', 'excludes', 'excludes'])} o{b}")
    return lines


# A thousand options are all settled at the default limit, and a planted mistake is found.
counts = marks(random_dish(100, 500) + ["o0 needs o999", "o999 excludes o0"])
assert total(counts, "option") == 1000 and total(counts, "rule") == 502, counts
assert counts["option impossible"] >= 1 and counts["rule needs forbids"] >= 1, counts
assert not any("undecided" in name or "suspected" in name for name in counts if name), counts

# A dish that's far too large to solve is still drawn in full.
counts = marks(random_dish(3000, 10000))
assert counts["option undecided"] == 30000 and total(counts, "rule") == 10000, counts

# It's the same when it's pasted, with lone CRs, and invisible characters between all of its own.
pasted = "\r".join("\u200b\u200d".join(line) for line in random_dish(3000, 10000))
assert marks([pasted]) == counts

# A chain of rules spoils a whole dish, so one reason with all of them is every option's.
lines = ["Base: pick 1", " o0", "G: pick any"] + [f" o{at}" for at in range(1, 30000)]
lines += [f"o{at} needs o{at + 1}" for at in range(9999)] + ["o9999 excludes o0"]
assert marks(lines)["option impossible"] == 30000
assert check(lines) == (4, [f"Test: o{at} can never be ordered" for at in range(30000)])

# Twelve bowls can't have different sauces out of eleven, but the search can't show that in time.
lines = []
for bowl in range(12):
    lines.append(f"Bowl {bowl}: pick 1")
    lines += [f" s{sauce}b{bowl}" for sauce in range(11)]
    for sauce in range(11):
        lines += [f"s{sauce}b{bowl} excludes s{sauce}b{earlier}" for earlier in range(bowl)]
counts = marks(lines)
assert counts["option undecided"] == 132 and counts["picks undecided"] == 12, counts
undecided = [f"Test: s{sauce}b{bowl} is undecided" for bowl in range(12) for sauce in range(11)]
assert check(lines) == (5, undecided)

# Deep nesting, and a group that takes the search about as deep as the default limit lets it go.
lines = []
for depth in range(500):
    lines += ["  " * depth + f"G{depth}: pick 1", "  " * depth + f" o{depth}"]
assert marks(lines)["option unavoidable"] == 500
assert total(marks(["G: pick 11000"] + [f" o{at}" for at in range(12000)]), "option") == 12000

# A list may be as long as the dish, even if every item has a rule's word, or is the whole group.
group = ["Dietary needs: pick any"] + [f" o{at}" for at in range(20000)]
paths = " or ".join(f"Dietary needs > o{at}" for at in range(1, 20000))
counts = marks(group + [f"o0 needs {paths}", "o1 excludes " + ", ".join(["any Dietary needs"] * 20000)])
assert counts["fork"] == 2, counts
assert total(counts, "rule needs") == 19999 and total(counts, "rule excludes") == 19999, counts

# Of a thousand branches, only the two to blame are red.
counts = marks(group[:1002] + ["o0 excludes any Dietary needs", "o0 needs o7 or o900"])
assert counts["option impossible"] == 1 and counts["option free"] == 1000, counts
assert counts["rule excludes forbids"] == 2 and counts["rule excludes innocent"] == 998, counts
