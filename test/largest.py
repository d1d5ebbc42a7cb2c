#!/usr/bin/env python3
"""Fills the largest worksheet that's allowed, freezes it, and reads it back after a kill.

A choice sends every figure back to the server, so this shows that the largest one still fits in a
request.
"""
import json
import tempfile

from support.built_server import BLANK, EMAIL, PASSWORD, WIDE, Browser, start_server

call = Browser().call


def fill_worksheet():
    chief_id = call("account/team")[0]
    note = WIDE * 300
    sheet_id = call("worksheets/start", topic={"question": WIDE * 120, "background": WIDE * 1000})
    options = [{"name": f"{n:02}{WIDE * 58}", "description": note} for n in range(10)]
    option_ids = [call("options/add", sheet_id=sheet_id, option=option) for option in options]
    change = {"was": BLANK, "now": {"low": 1, "high": 10, "evidence": note, "next_step": note}}
    for n in range(20):
        criterion = {"name": f"{n:02}{WIDE * 58}", "weight": 100, "guide": note}
        criterion["specialist_id"] = chief_id
        criterion_id = call("criteria/add", sheet_id=sheet_id, criterion=criterion)
        for option_id in option_ids:
            cell = {"option_id": option_id, "criterion_id": criterion_id}
            call("scores/set", sheet_id=sheet_id, cell=cell, change=change)
    return sheet_id, option_ids[0]


with tempfile.TemporaryDirectory() as folder:
    server = start_server(folder)
    try:
        call("account/sign_in", email=EMAIL, password=PASSWORD)
        sheet_id, option_id = fill_worksheet()
        shown = call("worksheets/one", id=sheet_id)
        seen = {"topic": shown["topic"], "figures": shown["figures"]}
        call("choice/make", sheet_id=sheet_id, seen=seen, option_id=option_id, reason=WIDE * 1000)

        server.kill()
        server.wait()
        server = start_server(folder)
        frozen = call("worksheets/one", id=sheet_id)
        assert len(frozen["figures"]["scores"]) == 200
        assert json.dumps(frozen["figures"]) == json.dumps(shown["figures"])  # in the same order too
        assert frozen["decision"]["option_id"] == option_id
        assert call("overview/list")[0]["bars"][0]["total"] == {"worst": 2000, "best": 20000}
    finally:
        server.kill()
        server.wait()
