#!/usr/bin/env python3
"""Checks where Chromium draws each character of an Arabic exercise.

A case has what's typed, and then the parts that should be seen going from the right, with spaces
between them. A part that isn't an Arabic word runs from left to right. Its digits may be given as
Western ones.
"""
import random
import sys

from built_server import invited, published, server, signed_in
from chromium import open_tab

LEAD = "احسب"
WESTERN = str.maketrans("٠١٢٣٤٥٦٧٨٩٫٬", "0123456789.,")

# The values of a, b, c and d, and the cases that have them.
EXAMPLES = {
    (3, 250): [
        ("١{a}", "13"),
        ("{a}٠٠", "300"),
        ("{a}٫٥", "3.5"),
        ("{a}.5", "3.5"),
        ("٠٫{a}", "0.3"),
        ("{a},{b}", "3,250"),
    ],
    (-7,): [("{a}٫٥", "− 7.5")],
    (10, 12): [("{a}:{b}", "10:12"), ("{a} : {b}", "10 : 12")],
    (3, 4): [
        ("{a}/{b}", "3/4"),
        ("{a} − {b}", "3 − 4"),
        ("({a}, {b})", "( 3 , 4 )"),
        ("({a},{b})", "( 3,4 )"),
    ],
    (7, 2, 5, 4): [
        ("{a}x + {b} = {c}x − {d}", "7 x + 2 = 5 x − 4"),
        ("{a}x − y", "7 x − y"),
        ("{a} cm − {b} cm", "7 cm − 2 cm"),
        ("{a} km/h", "7 km/h"),
        ("{b} cm²", "2 cm²"),
    ],
}

# Any sum is made of these. Here a is 3, b is 47 and c is −8.
NUMBERS = (3, 47, -8)
DIGITS = [("١", "1"), ("٢٠", "20"), ("5", "5"), ("69", "69"), ("{a}", "3"), ("{b}", "47")]
JOINTS = ["", ".", "٫", ",", "،", "٬", ":", "/"]
HIDDEN_MARKS = ["", "", "", "\u200e", "\u200f"]
SIGNS = [" + ", "+", " − ", "-", " × ", "*", " = ", "<", " : ", ", ", ". "]
LETTERS = ["س", "ص", "x", "y", "π"]
WORDS = LETTERS + ["سم", "cm", "AB", "cm²", "km/h", "m/s²", "s⁻¹", "miles per hour"]

# Other ways to begin a number: what's typed, its sign and its digits.
OPENINGS = [("{c}", "−", "8"), ("[a]", "", "3"), ("[c]", "−", "8")]


def any_number(rng, may_be_negative):
    typed, shown = rng.choice(DIGITS)
    before = ""
    if may_be_negative and rng.random() < 0.5:
        typed, before, shown = rng.choice(OPENINGS)
    for _ in range(rng.randrange(3)):
        joint = rng.choice(JOINTS)
        more, digits = rng.choice([it for it in DIGITS if joint != "/" or "{" in it[0]])
        typed += rng.choice(HIDDEN_MARKS) + joint + more
        shown += joint + digits
    return typed, f"{before} {shown}"


def any_term(rng, is_first):
    number, parts = any_number(rng, may_be_negative=is_first)
    letter, word = rng.choice(LETTERS), rng.choice(WORDS)
    whole = word.replace(" ", "")
    return rng.choice([
        (number, parts),
        (word, whole),
        (f"{number}{word}", f"{parts} {whole}"),
        (f"{number} {word}", f"{parts} {whole}"),
        (f"{number}{letter} {word}", f"{parts} {letter} {whole}"),
        (f"{letter}({number} − {word})", f"{letter} ( {parts} − {whole} )"),
    ])


def any_sum(rng):
    typed, parts = any_term(rng, is_first=True)
    for _ in range(rng.randrange(3)):
        sign, (term, more) = rng.choice(SIGNS), any_term(rng, is_first=False)
        typed, parts = typed + sign + term, f"{parts} {sign} {more}"
    return typed, parts


# Gives each line of each match, with its visible characters in order from the left. It's widened
# first, so that no line wraps.
LINES = """selector => [...document.querySelectorAll(selector)].flatMap(element => {
    element.style.minWidth = "max-content"
    const lines = [[]], texts = document.createTreeWalker(element, NodeFilter.SHOW_TEXT)
    while (texts.nextNode()) {
        const text = texts.currentNode, range = new Range()
        if (text.parentElement.closest(".sr-only")) continue
        text.data.split("").forEach((char, at) => {
            range.setStart(text, at)
            range.setEnd(text, at + 1)
            const box = range.getBoundingClientRect()
            if (char == "\\n") lines.push([])
            if (!/\\s|\\p{Cf}/u.test(char)) lines.at(-1).push({char, x: box.x + box.width / 2})
        })
    }
    return lines.map(line => line.sort((a, b) => a.x - b.x).map(it => it.char).join(""))
})"""

mistakes = []


def exercise(numbers, cases):
    """It has one combination, and a line of its wording for each case."""
    return {
        "title": "Drawing",
        "language": "arabic",
        "wording": "\n".join(f"{LEAD} {typed}" for typed, _ in cases),
        "blanks": [
            {"id": i, "name": name, "low": number, "high": number}
            for i, (name, number) in enumerate(zip("abcd", numbers))
        ],
        "answer": "1",
        "mistakes": [{"id": 1, "formula": "2", "feedback": ""}],
    }


def from_the_left(part):
    return part[::-1] if "ء" <= part[0] <= "ي" else part


def check(address, selector, cases):
    tab.visit(address, until=selector)
    lines = tab.run(LINES, selector)
    assert len(lines) == len(cases), (address, lines)
    for line, (typed, parts) in zip(lines, cases):
        drawn = line.removesuffix(from_the_left(LEAD)).translate(WESTERN)
        meant = "".join(map(from_the_left, reversed(parts.split()))).translate(WESTERN)
        if drawn != meant:
            mistakes.append(f"{address}: {typed!a} is drawn as {drawn!r}, and not {meant!r}")


def check_each_screen(numbers, cases):
    id = published(tarek, admin, exercise(numbers, cases))
    round_id = tarek("practice/start", exercise_id=id)
    for address, selector in [
        (f"/exercises/{id}/edit", ".preview .wording"),
        (f"/exercises/{id}", ".preview .wording"),
        ("/", ".offer:first-child .sample"),
        (f"/rounds/{round_id}", ".question .wording"),
        (f"/exercises/{id}/worksheet", ".questions .wording"),
    ]:
        for language in ["en", "ar-EG"]:
            check(f"{address}?lang={language}", selector, cases)


with server(), open_tab() as tab:
    admin = signed_in("admin")
    tarek = invited(admin, "tarek", "tutor")
    tab.sign_in("tarek")
    for numbers, cases in EXAMPLES.items():
        check_each_screen(numbers, cases)

    # An exercise's own screen also shows a question that's held back, as an older set may have.
    for seed in range(80):
        rng = random.Random(seed)
        cases = [any_sum(rng) for _ in range(6)]
        id = tarek("exercises/create", source=exercise(NUMBERS, cases))
        check(f"/exercises/{id}", ".preview .wording", cases)

if mistakes:
    sys.exit("\n".join(mistakes))
