#!/usr/bin/env python3
"""Has a specialist change a score for as long as she's let, on a server with little memory.

Each change stays in the history, so she mustn't be able to use up the room that the others need.
"""
from support.built_server import WIDE, Refused, Server
from support.worksheet import Worksheet


def flood(sheet):
    """Returns how many changes were saved, and why the next one wasn't."""
    for count in range(100_000):
        try:
            sheet.score("LoRa", "Cost", count % 2, 10, evidence=WIDE * 300, next_step=WIDE * 300)
        except Refused as refusal:
            return count, str(refusal)
    raise SystemExit("nothing stopped her")


with Server(STET_MEMORY="128M") as server:
    sheet = Worksheet(server.chief, "Which radio?")
    sheet.add_option("LoRa")
    sheet.add_criterion("Cost", server.bring_in("Ann", sends_keys=False), weight=1)
    sheet.add_criterion("Range", server.bring_in("Bob"), weight=1)

    count, refusal = flood(sheet)
    print(f"{count} changes were saved, and then {refusal}")
    assert count >= 2_000  # That's every score in ten of the largest worksheets.
    assert "as many changes as one day allows" in refusal

    sheet.score("LoRa", "Range", 3, 10)
    sheet.delete()
