#!/usr/bin/env python3
"""Fills the largest worksheet that's allowed, freezes it, and reads it back after a kill.

A choice sends every figure and open investigation back to the server, so this shows that the largest
one still fits in a request. It finishes 20 investigations, and `FINISHED=1000` makes that the most
that a budget allows. It also tries the largest removals, and the largest entries in the history.
"""
import json
import os
import tempfile

from support.built_server import BLANK, EMAIL, PASSWORD, WIDE, Browser, start_server
from support.worksheet import remove

chief = Browser()
call = chief.call
FINISHED = int(os.environ.get("FINISHED", 20))
DUE = "9999-12-31"


def fill_worksheet():
    chief_id = call("account/team")[0]
    note = WIDE * 300
    sheet_id = call("worksheets/start", topic={"question": WIDE * 120, "background": WIDE * 1000})
    options = [{"name": f"{n:02}{WIDE * 58}", "description": note} for n in range(10)]
    option_ids = [call("options/add", sheet_id=sheet_id, option=option) for option in options]
    change = {"was": BLANK, "now": {"low": 1, "high": 10, "evidence": note, "next_step": note}}
    for n in range(20):
        criterion = {"name": f"{n:02}{WIDE * 58}", "weight": 100, "guide": note}
        criterion["specialist_id"] = chief_id
        criterion_id = call("criteria/add", sheet_id=sheet_id, criterion=criterion)
        for option_id in option_ids:
            cell = {"option_id": option_id, "criterion_id": criterion_id}
            call("scores/set", sheet_id=sheet_id, cell=cell, change=change)
    return sheet_id, option_ids


def propose(sheet_id, criterion_id, option_ids, days):
    proposal = {"work": WIDE * 300, "days": days, "criterion_id": criterion_id}
    proposal["option_ids"] = option_ids
    return call("investigations/propose", sheet_id=sheet_id, proposal=proposal)


def approve_suggestion(sheet_id, ids, days):
    seen = {id: {"work": WIDE * 300, "days": days} for id in ids}
    call("budget/approve_suggestion", sheet_id=sheet_id, seen=seen, due=DUE)


def fill_plan(sheet_id, option_ids):
    """Finishes investigations that cover every option, and then opens one for each score."""
    criterion_ids = list(call("worksheets/one", id=sheet_id)["figures"]["criteria"])
    call("budget/set", sheet_id=sheet_id, change={"was": 0, "now": 1000})
    ranges = [{"option_id": id, "low": 1, "high": 10} for id in option_ids]
    for round in range(FINISHED // 20):
        seen = [{"evidence": WIDE * 300, "next_step": "" if round else WIDE * 300}] * len(option_ids)
        ids = [propose(sheet_id, criterion_id, option_ids, 1) for criterion_id in criterion_ids]
        approve_suggestion(sheet_id, ids, 1)
        for id in ids:
            change = {"was": ranges, "now": ranges}
            result = {"seen": seen, "change": change, "finding": WIDE * 300}
            call("finishing/finish", sheet_id=sheet_id, id=id, **result)

    newest = call("history/page", sheet_id=sheet_id, cursor="")["entries"][0]
    assert newest["replaced"] == seen

    # Finishing has cleared the next steps, which the largest choice has to send back too.
    found = {"low": 1, "high": 10, "evidence": WIDE * 300, "next_step": ""}
    change = {"was": found, "now": found | {"next_step": WIDE * 300}}
    for criterion_id in criterion_ids:
        for option_id in option_ids:
            cell = {"option_id": option_id, "criterion_id": criterion_id}
            call("scores/set", sheet_id=sheet_id, cell=cell, change=change)

    ids = [propose(sheet_id, it, [option_id], 5) for it in criterion_ids for option_id in option_ids]
    change = {"was": {"work": WIDE * 300, "days": 5}, "now": {"work": WIDE * 300, "days": 4}}
    for id in ids:
        call("investigations/update", sheet_id=sheet_id, id=id, change=change)

    # They're all worth the same, so the earliest that fit are suggested. By default that's all 200.
    if fitting := ids[: (1000 - FINISHED) // 4]:
        approve_suggestion(sheet_id, fitting, 4)


def remove_from_another():
    """A removal sends back each score and investigation that goes with it."""
    sheet_id, option_ids = fill_worksheet()
    criterion_ids = list(call("worksheets/one", id=sheet_id)["figures"]["criteria"])
    for it in criterion_ids:
        propose(sheet_id, it, option_ids[:1], 1)
    for option_id in option_ids[1:]:
        propose(sheet_id, criterion_ids[0], [option_id], 1)

    remove(chief, sheet_id, "options", option_ids[0])
    remove(chief, sheet_id, "criteria", criterion_ids[0])
    assert call("worksheets/one", id=sheet_id)["plan"]["open"] == []


with tempfile.TemporaryDirectory() as folder:
    server = start_server(folder)
    try:
        call("account/sign_in", email=EMAIL, password=PASSWORD)
        sheet_id, option_ids = fill_worksheet()
        fill_plan(sheet_id, option_ids)
        option_id = option_ids[0]
        shown = call("worksheets/one", id=sheet_id)
        plan = {"budget": 1000, "open": shown["plan"]["open"], "finished_count": FINISHED}
        seen = {"topic": shown["topic"], "figures": shown["figures"], "plan": plan}
        call("choice/make", sheet_id=sheet_id, seen=seen, option_id=option_id, reason=WIDE * 1000)

        server.kill()
        server.wait()
        server = start_server(folder)
        frozen = call("worksheets/one", id=sheet_id)
        assert len(frozen["figures"]["scores"]) == 200
        assert json.dumps(frozen["figures"]) == json.dumps(shown["figures"])  # in the same order too
        assert frozen["plan"] == shown["plan"] and len(frozen["plan"]["open"]) == 200
        assert frozen["decision"]["option_id"] == option_id
        assert call("overview/list")[0]["bars"][0]["total"] == {"worst": 2000, "best": 20000}
        remove_from_another()
    finally:
        server.kill()
        server.wait()
