#!/usr/bin/env python3
"""Publishes the largest allowed exercise on the built server, restarts it, and plays a round.

It then checks that other people can save while a slow exercise is being sent for review. Next, a
full class does 30 of the largest one's questions as homework, all at once. Last, a copy of it
rounds its choices, and a worksheet is compared with Python's own rounding.
"""
import concurrent.futures
import decimal
import fractions
import json
import re
import time

from built_server import invited, server, signed_in

DUE = "9999-01-01T00:00:00Z"

# It has 10,000 combinations, all usable, and as many blanks and choices as there can be.
LARGEST = {
    "title": "The largest",
    "wording": "[a/b + c/d + m/n]," * 27,
    "solution": "{a/b + c/d + m/n}," * 27,
    "blanks": [
        {"id": i, "name": name, "low": 1, "high": high}
        for i, (name, high) in enumerate(zip("abcdmn", [10, 10, 5, 5, 2, 2]))
    ],
    "answer": "a/b + c/d + m/n",
    "mistakes": [
        {"id": i, "formula": f"a/b + c/d + m/n + {i}", "feedback": "{a/b + c/d + m/n}," * 11}
        for i in range(1, 6)
    ],
}

# This is slow to check, since each power takes 30 multiplications.
POWERS = "[" + "*".join(["1^n"] * 12) + "],"
SLOW = {
    "title": "Slow",
    "wording": "{a}," + POWERS * 9,
    "solution": POWERS * 10,
    "blanks": [
        {"id": 1, "name": "a", "low": 1, "high": 6_000},
        {"id": 2, "name": "n", "low": 65_535, "high": 65_535},
    ],
    "answer": "a",
    "mistakes": [{"id": 1, "formula": "0", "feedback": POWERS}],
}


def timed(call, export, **arguments):
    started = time.monotonic()
    reply = call(export, **arguments)
    print(f"{export} took {time.monotonic() - started:.2f} s.")
    return reply


with server():
    admin = signed_in("admin")
    tarek = invited(admin, "tarek", "tutor")
    exercise = tarek("exercises/create", source=LARGEST)
    tarek("exercises/submit", seen={"id": exercise, "revision": 1})
    started = time.monotonic()
    admin("review/publish", seen={"id": exercise, "revision": 1})
    print(f"Publishing took {time.monotonic() - started:.2f} s.")

with server():
    assert tarek("catalog/offers")[0]["questions"] == 10_000
    round_id = tarek("practice/start", exercise_id=exercise)
    tarek("practice/answer", round_id=round_id, position=9, picked=5)
    questions = tarek("practice/round", id=round_id)["questions"]
    assert len(questions) == 10 and questions[9]["marking"]["picked"] == 5

    seen = {"id": tarek("exercises/create", source=SLOW), "revision": 1}
    with concurrent.futures.ThreadPoolExecutor() as pool:
        submitting = pool.submit(tarek, "exercises/submit", seen=seen)
        waits = []
        while not submitting.done():
            started = time.monotonic()
            time.sleep(0.1)
            admin("exercises/create", source={"title": "Meanwhile"})
            waits.append(time.monotonic() - started)
        submitting.result()
    assert max(waits) < sum(waits) / 2, f"A save waited {max(waits):.2f} s of {sum(waits):.2f} s."


def do_homework(student):
    """Returns how many they were shown to have got right."""
    round_id = student("assignments/start", id=homework)
    for position in range(30):
        student("practice/answer", round_id=round_id, position=position, picked=position % 6)
    marks = [it["marking"] for it in student("practice/round", id=round_id)["questions"]]
    return sum(mark["picked"] == mark["right"] for mark in marks)


with server(), concurrent.futures.ThreadPoolExecutor(8) as pool:
    names = [f"student{number:03}" for number in range(200)]
    students = list(pool.map(lambda name: invited(admin, name, "student"), names))
    class_id = tarek("classes/create", name="Full")
    code = tarek("classes/register", id=class_id)["code"]
    list(pool.map(lambda student: student("membership/join", code=code), students))
    homework = timed(
        tarek, "homework/set", class_id=class_id, exercise_id=exercise, size=30, due=DUE
    )
    scores = dict(zip(names, pool.map(do_homework, students)))

with server():
    rows = timed(tarek, "markbook/of_class", id=class_id)["rows"]
    assert {row["member"]["name"]: row["total"] for row in rows} == scores
    mistakes = timed(tarek, "mistakes/in_homework", id=homework)["mistakes"]
    assert sum(mistake["times"] for mistake in mistakes) == 200 * 30 - sum(scores.values())
    timed(tarek, "markbook/round", id=homework, member_id=rows[0]["member"]["id"])
    timed(admin, "review/withdraw", seen={"id": exercise, "revision": 1}, reason="Too long.")
    timed(tarek, "classes/delete", id=class_id)


def digits_in(shown):
    return re.findall(r'"digits": "([\d.]+)"', json.dumps(shown))


def to_three_places(value):
    quotient = decimal.Decimal(value.numerator) / value.denominator
    return str(quotient.quantize(decimal.Decimal("0.001"), decimal.ROUND_HALF_UP))


with server():
    seen = {"id": tarek("exercises/create", source=LARGEST | {"style": "rounded_3"}), "revision": 1}
    tarek("exercises/submit", seen=seen)
    timed(admin, "review/publish", seen=seen)
    assert tarek("catalog/offers")[0]["questions"] == 10_000
    sheet = timed(tarek, "worksheet/sheet", id=seen["id"], number=1, size=30)["questions"]
    assert len(sheet) == 30
    for printed in sheet:
        parts = list(map(int, digits_in(printed["wording"])[:6]))
        answer = sum(map(fractions.Fraction, parts[::2], parts[1::2]))
        choices = digits_in(printed["choices"])
        assert choices[printed["right"]] == to_three_places(answer)
        assert sorted(choices, key=float) == [to_three_places(answer + i) for i in range(6)]
