#!/usr/bin/env python3
"""Runs the largest inputs that are allowed through the built server.

Each check starts the server for itself and publishes what it needs, so it can be run alone.
"""
import concurrent.futures
import decimal
import fractions
import json
import re
import time

from built_server import first_revision, invited, published, server, signed_in

DUE = "9999-01-01T00:00:00Z"

# It has 10,000 combinations, all usable, and as many blanks and choices as there can be.
LARGEST = {
    "title": "The largest",
    "wording": "[a/b + c/d + m/n]," * 27,
    "solution": "{a/b + c/d + m/n}," * 27,
    "blanks": [
        {"id": i, "name": name, "low": 1, "high": high}
        for i, (name, high) in enumerate(zip("abcdmn", [10, 10, 5, 5, 2, 2]))
    ],
    "answer": "a/b + c/d + m/n",
    "mistakes": [
        {"id": i, "formula": f"a/b + c/d + m/n + {i}", "feedback": "{a/b + c/d + m/n}," * 11}
        for i in range(1, 6)
    ],
}

# This is slow to check, since each power takes 30 multiplications.
POWERS = "[" + "*".join(["1^n"] * 12) + "],"
SLOW = {
    "title": "Slow",
    "wording": "{a}," + POWERS * 9,
    "solution": POWERS * 10,
    "blanks": [
        {"id": 1, "name": "a", "low": 1, "high": 6_000},
        {"id": 2, "name": "n", "low": 65_535, "high": 65_535},
    ],
    "answer": "a",
    "mistakes": [{"id": 1, "formula": "0", "feedback": POWERS}],
}


def timed(person):
    """Makes the same calls as `person`, and prints how long each takes."""

    def call(export, **arguments):
        started = time.monotonic()
        reply = person(export, **arguments)
        print(f"{export} took {time.monotonic() - started:.2f} s.")
        return reply

    return call


def check_a_round_after_a_restart(admin, tutor):
    with server():
        exercise = published(tutor, timed(admin), LARGEST)

    with server():
        assert tutor("catalog/offers")[0]["questions"] == 10_000
        round_id = tutor("practice/start", exercise_id=exercise)
        tutor("practice/answer", round_id=round_id, position=9, picked=5)
        questions = tutor("practice/round", id=round_id)["questions"]
        assert len(questions) == 10 and questions[9]["marking"]["picked"] == 5


def check_saves_during_a_slow_submission(admin, tutor):
    with server(), concurrent.futures.ThreadPoolExecutor() as pool:
        seen = first_revision(tutor("exercises/create", source=SLOW))
        submitting = pool.submit(tutor, "exercises/submit", seen=seen)
        waits = []
        while not submitting.done():
            started = time.monotonic()
            time.sleep(0.1)
            admin("exercises/create", source={"title": "Meanwhile"})
            waits.append(time.monotonic() - started)
        submitting.result()
    assert max(waits) < sum(waits) / 2, f"A save waited {max(waits):.2f} s of {sum(waits):.2f} s."


def do_homework(student, homework):
    """Returns how many they were shown to have got right."""
    round_id = student("assignments/start", id=homework)
    for position in range(30):
        student("practice/answer", round_id=round_id, position=position, picked=position % 6)
    marks = [it["marking"] for it in student("practice/round", id=round_id)["questions"]]
    return sum(mark["picked"] == mark["right"] for mark in marks)


def check_a_full_class_at_work_at_once(admin, tutor):
    with server():
        exercise = published(tutor, admin, LARGEST)

    with server(), concurrent.futures.ThreadPoolExecutor(8) as pool:
        names = [f"student{number:03}" for number in range(200)]
        students = list(pool.map(lambda name: invited(admin, name, "student"), names))
        class_id = tutor("classes/create", name="Full")
        code = tutor("classes/register", id=class_id)["code"]
        list(pool.map(lambda student: student("membership/join", code=code), students))
        homework = timed(tutor)(
            "homework/set", class_id=class_id, exercise_id=exercise, size=30, due=DUE
        )
        scores = dict(zip(names, pool.map(lambda it: do_homework(it, homework), students)))

    admin, tutor = timed(admin), timed(tutor)
    with server():
        rows = tutor("markbook/of_class", id=class_id)["rows"]
        assert {row["member"]["name"]: row["total"] for row in rows} == scores
        mistakes = tutor("mistakes/in_homework", id=homework)["mistakes"]
        assert sum(mistake["times"] for mistake in mistakes) == 200 * 30 - sum(scores.values())
        tutor("markbook/round", id=homework, member_id=rows[0]["member"]["id"])
        admin("review/withdraw", seen=first_revision(exercise), reason="Too long.")
        tutor("classes/delete", id=class_id)


def digits_in(shown):
    return re.findall(r'"digits": "([\d.]+)"', json.dumps(shown))


def to_three_places(value):
    quotient = decimal.Decimal(value.numerator) / value.denominator
    return str(quotient.quantize(decimal.Decimal("0.001"), decimal.ROUND_HALF_UP))


def check_rounding_against_python(admin, tutor):
    with server():
        exercise = published(tutor, timed(admin), LARGEST | {"style": "rounded_3"})
        assert tutor("catalog/offers")[0]["questions"] == 10_000
        sheet = timed(tutor)("worksheet/sheet", id=exercise, number=1, size=30)["questions"]

    assert len(sheet) == 30
    for printed in sheet:
        parts = list(map(int, digits_in(printed["wording"])[:6]))
        answer = sum(map(fractions.Fraction, parts[::2], parts[1::2]))
        choices = digits_in(printed["choices"])
        assert choices[printed["right"]] == to_three_places(answer)
        assert sorted(choices, key=float) == [to_three_places(answer + i) for i in range(6)]


def main():
    with server():
        admin = signed_in("admin")
        tutor = invited(admin, "tarek", "tutor")

    check_a_round_after_a_restart(admin, tutor)
    check_saves_during_a_slow_submission(admin, tutor)
    check_a_full_class_at_work_at_once(admin, tutor)
    check_rounding_against_python(admin, tutor)


main()
