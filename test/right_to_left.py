#!/usr/bin/env python3
"""Reads back, from left to right, what Chromium draws around names that run the other way.

A scene can't do this, since it only gets a page's text in the order that it's written.
"""
from support.built_server import Server
from support.chromium import Tab
from support.worksheet import Worksheet

HEBREW, ARABIC, OVERRIDE = "עדכון ידני", "التكلفة", "\u202e"


def planned_worksheet(budget):
    sheet = Worksheet(server.chief, "How do we update it?")
    sheet.add_criterion("Recovery", ann, weight=30)
    sheet.add_criterion("Cost", bob, weight=20)
    for option, recovery, cost in [
        ("Slots", (7, 9), (4, 7)),
        ("Delta", (3, 8), (6, 9)),
        ("USB", (2, 5), (5, 8)),
    ]:
        sheet.add_option(option)
        sheet.score(option, "Recovery", *recovery)
        sheet.score(option, "Cost", *cost)
    sheet.propose("Power cuts", "Recovery", ["Delta"], 6)
    sheet.propose("Quotes", "Cost", ["Delta", "USB"], 5)
    sheet.propose("Field trial", "Recovery", ["USB"], 5)
    sheet.set_budget(budget)
    return sheet


def expect_drawn(selector, text):
    tab.wait_for(selector)
    lines = tab.lines(selector)
    assert text in " ".join(line.strip() for line in lines), ascii((text, lines))


def hebrew_and_arabic_names_leave_the_figures_alone():
    sheet = planned_worksheet(5)
    sheet.approve("Quotes")
    sheet.update("options", "USB", name=HEBREW)
    sheet.update("criteria", "Cost", name=ARABIC)
    sheet.finish("Quotes", 7, 8, "Three quotes are in")
    usb, cost = HEBREW[::-1], ARABIC[::-1]

    tab.visit(sheet.address("investigations"))
    expect_drawn(".finished", f"{usb}: 5–8 before, 7–8 after")
    tab.visit(sheet.address("history"))
    expect_drawn(".history li:first-child", f"{usb}: 5–8 before, 7–8 after")
    expect_drawn(".history li:first-child", f"Bob finished “Quotes” ({cost} for Delta and {usb}, 5 days).")


def a_hidden_character_turns_nothing_around(kind, name):
    sheet = planned_worksheet(22)
    sheet.update(kind, name, name=name + OVERRIDE)
    sheet.score("Delta", "Recovery", 4, 10)
    sheet.set_days("Power cuts", 12)
    power_cuts = "“Power cuts” (Recovery for Delta, 12 days)"

    tab.visit(sheet.address("history"))
    expect_drawn(".history", "Ann changed Recovery for Delta from 3–8 to 4–10.")
    expect_drawn(".history li:first-child", power_cuts)
    tab.visit(sheet.address("standings"))
    expect_drawn(".tab-panel hgroup", "Recovery for Delta, with 180 points at stake.")
    tab.visit(sheet.address("investigations"))
    expect_drawn(".suggestion h3", "22 days, worth 390")
    expect_drawn(".suggestion ul", power_cuts)
    assert len(tab.lines(".suggestion li")) == 3
    expect_drawn(".investigations", "Recovery for Delta · Ann")
    tab.click("[aria-label='Approve Power cuts']")
    expect_drawn("dialog", power_cuts)


with Server() as server, Tab(server.folder, server.chief) as tab:
    ann, bob = server.bring_in("Ann"), server.bring_in("Bob")
    hebrew_and_arabic_names_leave_the_figures_alone()
    a_hidden_character_turns_nothing_around("options", "Delta")
    a_hidden_character_turns_nothing_around("criteria", "Recovery")
