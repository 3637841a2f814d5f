#!/usr/bin/env python3
"""Fails if src/privacy.stet leaves out a query that takes the State, which its proofs would miss."""
import pathlib
import re

SOURCE = pathlib.Path(__file__).resolve().parent.parent / "src"

exported = {
    f"{file.stem}.{name}"
    for file in SOURCE.rglob("*.stet")
    for name in re.findall(r"export query (\w+)\([^{]*?\bState\b", file.read_text())
}
reply_to = re.search(r"^fn reply_to.*?^}", (SOURCE / "privacy.stet").read_text(), re.S | re.M)[0]
listed = set(re.findall(r"(\w+\.\w+)\(user, db", reply_to))
assert exported == listed, f"These are either not listed or not exported: {exported ^ listed}"
