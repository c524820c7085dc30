#!/usr/bin/env python3
"""Has other people's readers confirm that folding changes nothing: Python's, gcc's and email's."""

import argparse, ast, email, email.policy, os, shutil, string, textwrap
from support.filter import fold_reversibly, rejoin, run


def fold_overlong(name, limit, text):
    folded = fold_reversibly(name, limit, text)
    assert folded != text
    return folded


def check_python(text, limit):
    expected = ast.dump(ast.parse(text))
    folded = fold_overlong("python", limit, text)
    assert ast.dump(ast.parse(folded)) == expected
    assert ast.dump(ast.parse(rejoin("python", limit, folded))) == expected


python_sample = r'''
def f(x, d):
    """One "quoted" word, and then some more of them "" and more,
    on a second line that is long as well \
and is continued."""
    a = f"{{{x!r:>{d['w']}}}} and \N{EM DASH} {d['}']} é😀\x41\101\\ {x:'^9} it's" "b" "c"
    b = Rb'\'\\\d+\'\\\d+\'\\\d+\'\\\d+\'\\\d+' + rf'\{x}\{x}\{x}\{x}\{x}\{x}\{x}'
    c = x**-1.5e-3//2<<1 if"a long string in the middle".upper()else(y:=-x)  # ok
    return "a long string, and then one that is apart \1" \
    "2 \1\
3"
'''
for limit in range(28, 60):
    check_python(python_sample, limit)

# These lines begin with the second part of a split string, and with many blanks inside one.
check_python('if a:\n    y = f"a" \\\n        f"{some_rather_long_name.attrib}"\n', 40)
check_python("if a:\n" + " " * 23 + 'x = "a" \\\n' + " " * 27 + '"\\N{EM DASH}"\n', 36)
check_python('y = """\n' + " " * 16 + 'a"""' + " " * 22 + "+ z\n", 20)

# Unparsing a real module makes the long lines that a generator would.
for module in [argparse, ast, string, textwrap]:
    with open(module.__file__, encoding="utf-8") as source:
        check_python(ast.unparse(ast.parse(source.read())), 79)

header = 'To: "Last, First Middle" <first@example.org>, second@example.org (a long remark)\r\n'
for limit in range(21, 60):
    folded = fold_overlong("mail", limit, header)
    read = email.message_from_string(folded, policy=email.policy.default)
    assert f"To: {read.values()[0]}" == "To: " + email.message_from_string(
        header, policy=email.policy.default
    ).values()[0]

c_sample = r'''
#define SHOW(x) #x " is " "shown" // A comment that's long, with a " in it.
#define PAIR(first, second) { first##_id, \
    second##_id, "a string in a macro\x41\101\\" }
const char *texts[] = { SHOW(a+b  <<= c->d), u8"é😀\u00e9", /* it's " */ "\"" };
int pair[] = PAIR(alpha, beta), quote = '"' + '\'' + 0x1.8p+3;
'''
if shutil.which("gcc"):
    preprocess = ["gcc", "-E", "-P", "-xc", "-"]
    expected = run(preprocess, c_sample).split()
    for limit in range(8, 50):
        assert run(preprocess, fold_overlong("c", limit, c_sample)).split() == expected
else:
    with open(os.environ["SKIP_FILE"], "w") as reason:
        reason.write("There's no gcc, so C wasn't tried.")
