#!/usr/bin/env python3
"""Has gcc's preprocessor judge drawn C that's continued by hand, once folded and once rejoined.

To search further than the gate does, pass a first seed and a count."""

import os, random, re, shutil, sys
from support.filter import fold_reversibly, rejoin, run

if not shutil.which("gcc"):
    with open(os.environ["SKIP_FILE"], "w") as reason:
        reason.write("There's no gcc.")
    sys.exit()

code = ["name ", "1.5e-3 ", "<<= ", "a->b ", "(x)", ",", " ", "'\"'", "'\\''", "/* \"\n' **/"]
code += ["1'000 ", "0xa'b ", "u8'a' ", "L'a' "]
contents = ["a", " ", "  ", "é", "'", "//", "/*", '\\"', "\\\\", "\\101", "\\x41z", "\\u00e9"]
comments = ["", "", "// it's a \"long one", "// ends with a backslash \\\\\n"]
comments += ["// and blanks \\ \\\n", "// and a blank line \\\\\n \t"]


def tokens(text):
    printed = run(["gcc", "-E", "-P", "-xc", "-std=c2x", "-"], text)
    return re.findall(r""""(?:\\.|[^"])*"|'(?:\\.|[^'])*'|\d(?:'?[\w.])*|[\w.]+|[-<>=]+|\S""", printed)


def draw_line(rng):
    strings = ['"' + "".join(rng.choices(contents, k=rng.randrange(12))) + '"' for _ in range(3)]
    line = "".join(rng.choices(code + strings, k=rng.randrange(12))) + rng.choice(comments)
    return rng.choice([f"{line}\n", f"#undef M\n#define M {line}\nM\n"])


first, count = map(int, sys.argv[1:] or [0, 200])
for seed in range(first, first + count):
    rng = random.Random(seed)
    plain = "".join(draw_line(rng) for _ in range(4))
    breaks = [""] * 30 + ["\\\n", "\\\n\\\n", "\\ \t\n"]
    text = re.sub(r"\\\n|.", lambda found: rng.choice(breaks) + found[0], plain)
    limit = rng.randrange(7, 30)
    folded = fold_reversibly("c", limit, text)
    expected = tokens(text)
    assert tokens(folded) == expected, (limit, text, folded)
    assert tokens(rejoin("c", limit, folded)) == expected, (limit, text)
