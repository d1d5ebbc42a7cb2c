#!/usr/bin/env python3
"""Fills the largest worksheet that's allowed, freezes it, and reads it back after a kill.

A choice sends every figure and open investigation back to the server, so this shows that the largest
one still fits in a request. It finishes 20 investigations, and `FINISHED=1000` makes that the most
that a budget allows. It also tries the largest removals, and the largest entries in the history.
"""
import itertools
import json
import os

from support.built_server import WIDE, Server
from support.worksheet import Worksheet

FINISHED = int(os.environ.get("FINISHED", 20))
NOTE = WIDE * 300
OPTIONS = [f"{n:02}{WIDE * 58}" for n in range(10)]
CRITERIA = [f"{n:02}{WIDE * 58}" for n in range(20)]
CELLS = [(option, criterion) for criterion in CRITERIA for option in OPTIONS]

# Each is different, and takes as much room as NOTE does.
WORDINGS = (chr(0x20000 + n) * 300 for n in itertools.count())


def full_worksheet(chief):
    sheet = Worksheet(chief, WIDE * 120, WIDE * 1000)
    for option in OPTIONS:
        sheet.add_option(option, description=NOTE)
    for criterion in CRITERIA:
        sheet.add_criterion(criterion, chief, weight=100, guide=NOTE)
    for cell in CELLS:
        sheet.score(*cell, 1, 10, evidence=NOTE, next_step=NOTE)
    return sheet


def propose(sheet, criterion, options, days):
    sheet.propose(work := next(WORDINGS), criterion, options, days)
    return work


def fill_plan(sheet):
    """Finishes investigations that cover every option, and then opens one for each score."""
    sheet.set_budget(1000)
    for _ in range(FINISHED // 20):
        works = [propose(sheet, criterion, OPTIONS, 1) for criterion in CRITERIA]
        sheet.approve_suggestion(works)
        for work in works:
            sheet.finish(work, 1, 10, NOTE)

    # Only the first round has next steps to replace.
    replaced = [{"evidence": NOTE, "next_step": NOTE if FINISHED == 20 else ""}] * len(OPTIONS)
    newest = sheet.lead("history/page", cursor="")["entries"][0]
    assert newest["change"]["finished"][1] == replaced

    # Finishing has cleared the next steps, which the largest choice has to send back too.
    for cell in CELLS:
        sheet.score(*cell, 1, 10, next_step=NOTE)

    works = [propose(sheet, criterion, [option], 5) for option, criterion in CELLS]
    for work in works:
        sheet.set_days(work, 4)

    # They're all worth the same, so the earliest that fit are suggested. By default that's all 200.
    if fitting := works[: (1000 - FINISHED) // 4]:
        sheet.approve_suggestion(fitting)


def freeze_and_read_back(server):
    sheet = full_worksheet(server.chief)
    fill_plan(sheet)
    shown = sheet.read()
    assert (shown["plan"]["budget"], len(shown["plan"]["finished"])) == (1000, FINISHED)
    sheet.choose(OPTIONS[0], WIDE * 1000)

    server.kill()
    server.start()
    frozen = sheet.read()
    assert len(frozen["figures"]["scores"]) == 200
    assert json.dumps(frozen["figures"]) == json.dumps(shown["figures"])  # in the same order too
    assert frozen["plan"] == shown["plan"] and len(frozen["plan"]["open"]) == 200
    assert frozen["decision"]["option_id"] == sheet.ids["options"][OPTIONS[0]]
    assert server.chief.call("overview/list")[0]["bars"][0]["total"] == {"worst": 2000, "best": 20000}


def remove_from_another(server):
    """A removal sends back each score and investigation that goes with it."""
    sheet = full_worksheet(server.chief)
    for criterion in CRITERIA:
        propose(sheet, criterion, OPTIONS[:1], 1)
    for option in OPTIONS[1:]:
        propose(sheet, CRITERIA[0], [option], 1)

    sheet.remove("options", OPTIONS[0])
    sheet.remove("criteria", CRITERIA[0])
    assert sheet.read()["plan"]["open"] == []


with Server() as server:
    freeze_and_read_back(server)
    remove_from_another(server)
