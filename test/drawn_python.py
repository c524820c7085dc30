#!/usr/bin/env python3
"""Has Python judge drawn programs that are continued by hand, once folded and once rejoined.

To search further than the gate does, pass a first seed and a count."""

import ast, io, random, re, sys, tokenize, warnings
from support.filter import fold, rejoin

warnings.simplefilter("ignore")  # Drawn strings have escapes that Python frowns on.

names = ["a", "f", "rb", "total", "1", "1.5e-3"]
names += ["a.b.e5", "v1.e5", "1.e5.real", "1..real.imag", "1 .real", ".5", "....a", "a._2d+1.5"]
names += [".".join(["dotted_name"] * 6)]
contents = ["a", "word ", " ", "2", "é", "#", '"', '""', "'", "''", "\n", "\\\n"]
escapes = ["\\\\", '\\"', "\\'", "\\1", "\\x41", "\\N{EM DASH}"]
fields = ["{{", "}}", "{a}", "{a!r:>{f}}", "{a['}']}", "{a[1:'<3']}", "{a:'^9}", "{a:%b '%y}"]


def tree(text):
    try:
        return ast.dump(ast.parse(text))
    except (SyntaxError, ValueError):
        return None


def tokens(text):
    return tokenize.generate_tokens(io.StringIO(text).readline)


def can_be_folded(text):
    """Whether it's valid, and no stray quote has made a long comment of a string's end."""
    comments = (token.string for token in tokens(text) if token.type == tokenize.COMMENT)
    return tree(text) and all(len(comment) <= 2 for comment in comments)


def draw_field(rng):
    """Returns a field that holds a string of several lines."""
    quote = rng.choice(['"""', "'''"])
    signs = ["{", "}", ":", "(", "'", '"', "#", "{a}"]
    lines = ["".join(rng.choices(signs, k=2)) for _ in range(3)]
    return "{" + rng.choice(["", "f"]) + quote + "\n".join(lines) + quote + "}"


def draw_string(rng):
    while True:
        prefix = rng.choice(["", "", "", "f", "f", "r", "B", "Rf"])
        quote = rng.choice(['"', "'", '"""', "'''"])

        # With a few kinds of part at a time, rare neighbors come up often.
        more = fields + [draw_field(rng) for _ in range(8)] if "f" in prefix else []
        kinds = rng.sample(contents + escapes + more, 4)
        string = prefix + quote + "".join(rng.choices(kinds, k=rng.choice([0, 1, 3, 25]))) + quote
        if tree(string) and next(tokens(string)).string == string:
            return string


def draw_expression(rng, depth):
    shape = rng.choice(["f(@, @)", "[@,@]", "{@: @}", "@+@", "@ ** -@", "@ if @ else @", "(@).a"])
    if depth == 0 or rng.random() < 0.3:
        shape = rng.choice(["N", "S", "S", "S.a", "SS", "S S", "S \\\n    S"])
    draw = {
        "@": lambda: draw_expression(rng, depth - 1),
        "N": lambda: rng.choice(names),
        "S": lambda: draw_string(rng),
    }
    return "".join(draw[char]() if char in draw else char for char in shape)


def draw_statement(rng):
    while True:
        start = rng.choice(["x = ", "step+=", "size2d-=", "assert "])
        statement = start + draw_expression(rng, 2) + rng.choice(["", "", " #'", " #\\"])
        if can_be_folded(statement):
            return statement


def continue_by_hand(rng, text, indent):
    """Puts marks wherever Python takes them, and most often beside a quote."""
    for _ in range(rng.randrange(12)):
        quotes = [at for at, char in enumerate(text) if char in "'\""]
        at = rng.choice(quotes if quotes and rng.random() < 0.7 else range(len(text)))
        at += rng.randrange(2)
        continued = text[:at] + "\\\n" + rng.choice(["", "", "", "  ", " " * 6, indent + "    "]) + text[at:]
        if can_be_folded(continued):
            text = continued
    return text


def comments(text):
    return [token.string for token in tokens(text) if token.type == tokenize.COMMENT]


def without_comments(text):
    lines = io.StringIO(text).readlines()
    for token in tokens(text):
        if token.type == tokenize.COMMENT:
            row, start, end = token.start[0] - 1, token.start[1], token.end[1]
            code = lines[row][:start].rstrip()
            ends_statement = code or lines[row - 1].rstrip("\r\n").endswith("\\")
            lines[row] = code + lines[row][end:] if ends_statement else ""
    return "".join(lines)


def check(text, limit):
    folded = fold("python", limit, text)
    assert comments(folded) == comments(text), (limit, text, folded)

    # A short remark stays whole, but may move to a line of its own to spare a string.
    has_moved = any(line.strip() in comments(text) for line in folded.split("\n"))
    before, after = map(without_comments, [text, folded]) if has_moved else (text, folded)
    assert rejoin("python", limit, after) == rejoin("python", limit, before), (limit, text, folded)
    assert tree(text) and tree(folded) == tree(text), (limit, text, folded)
    rejoined = rejoin("python", limit, folded)
    assert tree(rejoined) == tree(text), (limit, text, rejoined)


def add_remarks(rng, text):
    """Puts remarks at the ends of lines, wherever they leave the program as it is."""
    words = ["a", "north", "é", "'", '"""', "\\", "type:", "noqa", "fmt:off", "path/" * 15]
    lines = text.split("\n")
    for index, line in enumerate(lines):
        remark = rng.choice(["#", "  # ", " #: "]) + " ".join(["see"] + rng.choices(words, k=12))
        marked = lines[:index] + [line + remark] + lines[index + 1 :]
        if "#" not in line and tree("\n".join(marked)) == tree(text):
            lines = marked
    return "\n".join(lines)


def check_remarks(text, limit):
    folded = fold("python", limit, text)
    assert tree(folded) == tree(text), (limit, text, folded)
    said = [re.sub(r"^#:?|\s", "", comment) for comment in comments(text)]
    assert "".join(re.sub(r"^#:?|\s", "", each) for each in comments(folded)) == "".join(said)
    assert not any(re.match(r"#\s*(type:|noqa|fmt:)", each) for each in comments(folded)), folded


# A misreading shows in how a later line is folded.
last_line = 'y = f(aaaaaaaaaa, bbbbbbbbbbb, "cccccccccc cccccc", ddddddddddd, eeeeeeeeeeee)\n'
check('x = """say "hi"\\\n"""\n' + last_line, 30)
check('x = "\\\n""a"\n' + last_line, 30)
check("abcstep+=ab", 9)

first, count = map(int, sys.argv[1:] or [0, 1500])
for seed in range(first, first + count):
    rng = random.Random(seed)
    indent = rng.choice(["  ", "  ", "\t", "\f  ", " \f ", " ", " " * 12])
    text = f"if a:\n{indent}{draw_statement(rng)}\n{indent}{draw_statement(rng)}\n"
    text = continue_by_hand(rng, text + last_line, indent)
    check(text.replace("\n", rng.choice(["\n", "\r\n"])), rng.randrange(46, 60))
    check_remarks(add_remarks(rng, text), rng.randrange(46, 60))
