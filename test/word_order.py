#!/usr/bin/env python3
"""Fills every field with text that tries to turn its neighbors around, and opens every screen.

Each of the program's own letters, figures and signs has to be drawn in the place that it's written
in. Add any new screen, form or message here.
"""
import json
import random

from support.built_server import Refused, Server
from support.chromium import Tab, as_drawn
from support.worksheet import Worksheet

# What's typed uses only these, so anything else on a screen is the program's own.
HEBREW, ARABIC, ADLAM, GREEK, DIGITS = "אבגדהוזחט", "بتثجحخدذر", "\U0001e922", "αβγδεζηθι", "٣３"
MARKS, EMBEDDINGS = "\u200e\u200f\u061c", "\u202a\u202b\u202c\u202d\u202e"
ISOLATES, BREAKS = "\u2066\u2067\u2068\u2069", "\n\r\t\x1c\x85\u2028\u2029"
PIECES = [HEBREW, ARABIC, ADLAM, GREEK, DIGITS, MARKS, EMBEDDINGS, ISOLATES, BREAKS, " {}"]
TYPED = set("".join(PIECES).upper() + "".join(PIECES))

faults = {}


class Typist:
    """Each text is different, and is some letters and then whatever `ending` gives."""

    def __init__(self, letters, ending):
        self.letters, self.ending, self.count = letters, ending, 0

    def __call__(self):
        self.count += 1
        return self.letters[self.count // 9 % 9] + self.letters[self.count % 9] + self.ending()


def typists():
    yield Typist(HEBREW, lambda: "")
    yield Typist(GREEK, lambda: "\u202e" + GREEK[0])
    yield Typist(ARABIC, lambda: "\u2069\u2067\u202b")
    yield Typist(HEBREW, lambda: "\n" + HEBREW[0] + "\u2029" + ARABIC[0])
    yield Typist(GREEK, lambda: "\u200f")
    draw = random.Random(1)
    for _ in range(3):
        yield Typist(GREEK, lambda: "".join(draw.choice(draw.choice(PIECES)) for _ in range(5)))


def check(selector, text=""):
    """Waits for something to show, and then checks all of the screen."""
    tab.wait_for(selector, text)
    check_lines("body > :not(#notices)", TYPED)
    # Stet's notice of unsaved text has it just as it was typed, to copy. Only this mark follows it.
    check_lines("#notices", TYPED | {"”"})


def check_lines(selector, unchecked):
    for line in tab.run("linesIn", selector):
        drawn = sorted(line, key=lambda it: it[1])
        if any(it[0] not in unchecked and it != drawn[at] for at, it in enumerate(line)):
            faults["".join(it[0] for it in line if it[0] not in TYPED)] = as_drawn(line)


def check_dialog(selector, text=""):
    tab.click(selector, text)
    check("dialog[open]")
    tab.press_escape()


def check_refusal(call):
    """The page shows a refusal's message as it is, in a paragraph."""
    try:
        call()
    except Refused as refusal:
        tab.run("addParagraph", json.loads(refusal.body)["message"])
        return check("body")
    raise SystemExit("that wasn't refused")


def check_conflict(field, save_elsewhere):
    """A form asks about a field that someone else has changed too, and quotes them."""
    tab.type(f"dialog {field}", "mine")
    save_elsewhere()
    tab.click("dialog .primary")
    check("dialog button", "Keep mine")
    tab.press_escape()


def visit_every_screen(text):
    sheet = Worksheet(chief, text(), text())
    first, second, loser, spare = options = [text() for _ in range(4)]
    mine, hers, unused = text(), text(), text()
    for option in options:
        sheet.add_option(option, description=text())
    for name, specialist in [(mine, chief), (hers, ann), (unused, ann)]:
        sheet.add_criterion(name, specialist, weight=12, guide=text())
    sheet.propose(text(), unused, [first], 12)
    sheet.remove("criteria", unused)
    sheet.propose(text(), hers, [spare], 12)
    sheet.remove("options", spare)
    for criterion in [mine, hers]:
        for option, low, high in [(first, 5, 9), (second, 2, 10), (loser, 0, 1)]:
            sheet.score(option, criterion, low, high, evidence=text(), next_step=text())
    tab.visit(sheet.address("history"))
    check(".history li")

    sheet.score(loser, mine, 0, 10, evidence=text(), next_step="")
    sheet.score(loser, mine, 0, 2)
    sheet.update("options", first, name=text(), description=text())
    sheet.update("options", second, description="")
    sheet.update("criteria", hers, name=text(), weight=13, guide=text(), specialist_id=chief.user_id)
    sheet.update("criteria", hers, specialist_id=ann.user_id)
    sheet.set_topic(question=text(), background=text())
    sheet.set_budget(60)
    sheet.propose(finished := text(), mine, [first, second], 12)
    sheet.approve(finished)
    sheet.finish(finished, 4, 9, text())
    sheet.propose(approved := text(), mine, [first, loser], 12)
    sheet.set_days(approved, 14)
    sheet.approve(approved)
    proposals = [text(), text()]
    for work, option in zip(proposals, [first, second]):
        sheet.propose(work, hers, [option], 12)

    tab.visit("/")
    check(".assignments")
    check_dialog("button", "New worksheet")
    check_refusal(lambda: sheet.propose(text(), mine, [first], 1))
    check_refusal(lambda: sheet.choose(loser, text()))
    sheet.specialists[hers] = chief
    check_refusal(lambda: sheet.score(first, hers, 1, 2))
    check_refusal(lambda: sheet.propose(text(), hers, [loser], 1))
    sheet.specialists[hers] = ann

    tab.visit(sheet.address("standings"))
    check(".unknowns")
    check_dialog(".planned button")
    for field in ["Option", "Specialist"]:
        tab.click(f"[aria-label='Filter by {field}']")
        tab.click(".table-choices input")
        check(".table-choices label")
        tab.click(".table-choices input")
    tab.click("button", "Edit question")
    check_conflict("input", lambda: sheet.set_topic(question=text()))

    tab.click("[role=tab]", "Scores")
    check(".score-grid")
    check_dialog(".score:not(.mine)")
    tab.click(".score.mine")
    check_conflict("textarea", lambda: sheet.score(first, mine, 4, 9, evidence=text()))
    tab.click("[role=tab]", "What if")
    check(".what-if")

    tab.click("[role=tab]", "Investigations")
    check(".finished")
    for button in ["Approve", "Finish", "Edit", "Cancel"]:
        check_dialog(".investigations button", button)
    sheet.approve_suggestion(proposals)

    tab.click("[role=tab]", "Setup")
    check(".criteria")
    for row in [".options", ".criteria"]:
        check_dialog(f"{row} [aria-label^=Edit]")
        check_dialog(f"{row} [aria-label^=Remove]")
    tab.click("[role=tab]", "History")
    check(".history li")

    # A reload quotes what was typed in a dialog, which is then gone.
    tab.click("button", "Edit question")
    tab.type("dialog input", text())
    tab.visit(sheet.address("history"))
    check("#notices", "You had typed")

    tab.visit(f"/worksheets/{sheet.id}/choose")
    check(".choice-form")
    sheet.score(second, mine, 0, 0)
    sheet.score(second, hers, 0, 1)
    check(".choice-form .history li")
    check("h2", "wins")
    sheet.choose(first, text())
    tab.visit(f"/worksheets/{sheet.id}/choose")
    check("p", "This has been decided")
    tab.visit(sheet.address("history"))
    check(".history li")
    tab.visit("/")
    check(".worksheet-card")


with Server() as server, Tab(server.folder, server.chief) as tab:
    chief, ann = server.chief, server.bring_in("Ann")
    chief.call("account/rename", change={"was": "Chief engineer", "now": HEBREW})
    ann.call("account/rename", change={"was": "Ann", "now": ARABIC})
    tab.visit("/people")
    check("td", ARABIC)
    for typist in typists():
        visit_every_screen(typist)

for own_words, drawn in faults.items():
    print(f"{own_words!a} is drawn as {drawn!a}")
assert not faults, f"{len(faults)} kinds of line are drawn out of order"
