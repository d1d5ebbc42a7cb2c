"""A worksheet on the built server, for a script that looks at its screens."""
from .built_server import BLANK

DUE = "9999-12-31"


def remove(chief, sheet_id, kind, id):
    """`kind` is "options" or "criteria"."""
    shown = chief.call("worksheets/one", id=sheet_id)
    figures, investigations = shown["figures"], shown["plan"]["open"]
    scores = [[cell, score] for cell, score in figures["scores"] if id in cell.values()]
    seen = {"id": id, "name": figures[kind][id]["name"], "scores": scores}
    cancelled = [it for it in investigations if it["criterion_id"] == id or it["option_ids"] == [id]]
    chief.call(f"{kind}/remove", sheet_id=sheet_id, seen=seen, asked_about=cancelled)


class Worksheet:
    """Its options, criteria and investigations go by the names that they were first given."""

    def __init__(self, chief, question, background=""):
        self.chief, self.ids, self.specialists = chief, {}, {}
        self.id = chief.call("worksheets/start", topic={"question": question, "background": background})

    def address(self, tab):
        return f"/worksheets/{self.id}?tab={tab}"

    def read(self):
        return self.chief.call("worksheets/one", id=self.id)

    def lead(self, path, **arguments):
        return self.chief.call(path, sheet_id=self.id, **arguments)

    def add_option(self, name, **rest):
        self.ids[name] = self.lead("options/add", option={"name": name} | rest)

    def add_criterion(self, name, specialist, **rest):
        self.ids[name] = self.lead("criteria/add", criterion={"name": name} | rest)
        self.specialists[self.ids[name]] = specialist

    def update(self, kind, key, **fields):
        """`kind` is "options" or "criteria"."""
        was = self.read()["figures"][kind][self.ids[key]]
        self.lead(f"{kind}/update", id=self.ids[key], change={"was": was, "now": was | fields})

    def remove(self, kind, key):
        remove(self.chief, self.id, kind, self.ids[key])

    def set_topic(self, **fields):
        was = self.read()["topic"]
        self.chief.call("worksheets/set_topic", id=self.id, change={"was": was, "now": was | fields})

    def choose(self, option, reason):
        shown = self.read()
        plan = shown["plan"]
        plan["finished_count"] = len(plan.pop("finished"))
        seen = {"topic": shown["topic"], "figures": shown["figures"], "plan": plan}
        self.lead("choice/make", seen=seen, option_id=self.ids[option], reason=reason)

    def set_budget(self, days):
        self.lead("budget/set", change={"was": self.read()["plan"]["budget"], "now": days})

    def estimate(self, option_id, criterion_id):
        cell = {"option_id": option_id, "criterion_id": criterion_id}
        scores = self.read()["figures"]["scores"]
        return next((score["estimate"] for key, score in scores if key == cell), BLANK)

    def as_specialist(self, criterion_id, path, **arguments):
        return self.specialists[criterion_id].call(path, sheet_id=self.id, **arguments)

    def score(self, option, criterion, low, high, **notes):
        cell = {"option_id": self.ids[option], "criterion_id": self.ids[criterion]}
        was = self.estimate(**cell)
        change = {"was": was, "now": was | {"low": low, "high": high} | notes}
        self.as_specialist(self.ids[criterion], "scores/set", cell=cell, change=change)

    def propose(self, work, criterion, options, days):
        proposal = {"work": work, "days": days, "criterion_id": self.ids[criterion]}
        proposal["option_ids"] = [self.ids[option] for option in options]
        self.ids[work] = self.as_specialist(self.ids[criterion], "investigations/propose", proposal=proposal)

    def open_one(self, work):
        return next(it for it in self.read()["plan"]["open"] if it["id"] == self.ids[work])

    def set_days(self, work, days):
        it = self.open_one(work)
        was = {"work": it["work"], "days": it["days"]}
        change = {"was": was, "now": was | {"days": days}}
        self.as_specialist(it["criterion_id"], "investigations/update", id=it["id"], change=change)

    def approve(self, work):
        self.lead("budget/approve", seen=self.open_one(work), due=DUE)

    def approve_suggestion(self):
        """This expects every proposal to be suggested."""
        proposals = [it for it in self.read()["plan"]["open"] if not it.get("due")]
        seen = {it["id"]: {"work": it["work"], "days": it["days"]} for it in proposals}
        self.lead("budget/approve_suggestion", seen=seen, due=DUE)

    def finish(self, work, low, high, finding):
        it = self.open_one(work)
        before = {id: self.estimate(id, it["criterion_id"]) for id in it["option_ids"]}
        seen = [{"evidence": was["evidence"], "next_step": was["next_step"]} for was in before.values()]
        ranges = [{"option_id": id, "low": was["low"], "high": was["high"]} for id, was in before.items()]
        change = {"was": ranges, "now": [was | {"low": low, "high": high} for was in ranges]}
        result = {"seen": seen, "change": change, "finding": finding}
        self.as_specialist(it["criterion_id"], "finishing/finish", id=it["id"], **result)
