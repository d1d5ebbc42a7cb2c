#!/usr/bin/env python3
"""Has a specialist change a score for as long as she's let, on a server with little memory.

Each change stays in the history, so she mustn't be able to use up the room that the others need.
"""
import tempfile

from support.built_server import BLANK, EMAIL, PASSWORD, WIDE, Browser, Refused, bring_in, start_server

chief, ann, bo = Browser(), Browser(sends_keys=False), Browser()


def flood(sheet_id, cell):
    """Returns how many changes were saved, and why the next one wasn't."""
    was = BLANK
    for count in range(100_000):
        now = {"low": count % 2, "high": 10, "evidence": WIDE * 300, "next_step": WIDE * 300}
        try:
            ann.call("scores/set", sheet_id=sheet_id, cell=cell, change={"was": was, "now": now})
        except Refused as refusal:
            return count, str(refusal)
        was = now
    raise SystemExit("nothing stopped her")


with tempfile.TemporaryDirectory() as folder:
    server = start_server(folder, SMTP="log", STET_MEMORY="128M")
    try:
        chief.call("account/sign_in", email=EMAIL, password=PASSWORD)
        sheet_id = chief.call("worksheets/start", topic={"question": "Which radio?"})
        option_id = chief.call("options/add", sheet_id=sheet_id, option={"name": "LoRa"})
        cells = []
        for browser, name in [(ann, "ann"), (bo, "bo")]:
            specialist_id = bring_in(folder, chief, browser, name)
            criterion = {"name": name, "weight": 1, "specialist_id": specialist_id}
            criterion_id = chief.call("criteria/add", sheet_id=sheet_id, criterion=criterion)
            cells.append({"option_id": option_id, "criterion_id": criterion_id})

        count, refusal = flood(sheet_id, cells[0])
        print(f"{count} changes were saved, and then {refusal}")
        assert count >= 2_000  # That's every score in ten of the largest worksheets.
        assert "as many changes as one day allows" in refusal

        change = {"was": BLANK, "now": BLANK | {"low": 3}}
        bo.call("scores/set", sheet_id=sheet_id, cell=cells[1], change=change)
        shown = chief.call("worksheets/one", id=sheet_id)
        seen = {"topic": shown["topic"], "figures": shown["figures"]}
        chief.call("worksheets/delete", id=sheet_id, seen=seen)
    finally:
        server.kill()
        server.wait()
