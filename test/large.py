#!/usr/bin/env python3
"""Folds megabytes of each awkward shape. Work that grew with the square of the size would time out."""

import subprocess
from support.filter import program

count = 500_000
long_line = "\n" + "y, " * 40
cases = [
    ("icalendar", 75, "ATTACH:" + "QUJD" * count),
    ("c", 100_000, "x" * 4 * count),
    ("c", 79, '"\\x' + "1\\\n" * count + '"' + long_line),
    ("python", 79, "(" * count + ")" * count),
    ("python", 79, '"' + "a b\\n" * count + '"'),
    ("python", 79, '"a" ' * count + "z"),
    ("python", 79, 'f"{' + "\\'" * count + '}"' + long_line, "refused"),
    ("python", 3 * count, '"\\N{' + "a" * 2 * count + "\\\n" * 2 * count + '"\n' + "y, " * 2 * count),
    ("python", 79, '"' + "a b\\\n" * count + '"' + long_line),
    ("python", 79, 'f"{\n' * count + '}"\n' * count + long_line),
    ("python", 79, 'f"{' * count + long_line, "refused"),
    ("mail", 78, "To:" + "  a@b" * count),
    ("f90", 79, "! note\n" * count + long_line),
    ("f77", 72, "      x='" + "abcd" * count + "'"),
    ("f77", 72, "      x=\n" + "#if A\n     &a\n" * count + "#else\n     &b\n#endif\n" * count + long_line),
    ("f77", 72, "      x=1Ha" + "\n     &,a" * count + long_line),
    ("f90", 79, "x=&\n#define A" + " \\\n" * count + "\n" + "!$ a\nb&\n" * count + long_line),
    ("python", 79, "a1." * count + "z"),
    ("c", 79, "1'" * count + "0"),
    ("python", 79, "# " + "word " * count),
    ("python", 100_000, "# " + "x" * 4 * count),
    ("python", 100_000, "# a " + "noqa " * count),
    ("python", 20, "x = 1  # one two three four\n" * count),
    ("f90", 20, "x = &\n" + "a, & ! one two three four\n" * count + "z"),
    ("f90", 79, "!$omp parallel" + " private(a)" * count),
    ("f90", 79, "!$omp a &\n!\n" * count + "!$omp " + "y, " * 40),
    ("f77", 20, "C$OMP A\n" + "C$OMP&B, C, D, E, F, G, H ! one two three four\n" * count),
    ("python", 79, " " * 40 + "y, " * count + "z"),
    ("f90", 79, " " * 40 + "y, " * count + "z" * 60),
    ("python", 79, "    x = \\\n" + ("        " + "y" * 72 + ", \\\n") * (count // 10) + "z"),
    ("python", 100_000, " " * 90_000 + "a" + " " * 4 * count + "z" * 20_000),
    ("python", 79, "'''\n" + " " * count + "a'\\\n" + "''\\\n'" * count + "z'''" + long_line),
    ("python", 20, 'x = "one two"  # three four five\n' * count),
    ("python", 79, "x = 1\r\n" * count + "\rz" + long_line, "refused"),
    ("python", 79, '"a" \\\n' + "\\\n" * count + '"b"' + long_line),
    ("python", 21, '    "a" \\\n' + '        f"{abcdefghijk}" \\\n' * (count // 5) + "z"),
    ("python", 79, "'''\n" + " " * 4 * count + "a'''" + " " * count + "+ z"),
    ("c", 79, "// \\" + " \\\n" * count + long_line),
    ("c", 79, "// \\" + " " * 4 * count + "\n", "refused"),
]
for name, limit, text, *refused in cases:
    command = [program, "fold", name, str(limit)]
    done = subprocess.run(command, input=text.encode(), capture_output=True, timeout=60)
    assert done.returncode == (1 if refused else 0), (name, text[:20], done.stderr)
    assert refused or max(map(len, done.stdout.splitlines())) <= limit
