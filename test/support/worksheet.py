"""A worksheet on the built server, with each call that a script makes to change one."""
from dataclasses import dataclass

BLANK = {"low": 0, "high": 10, "evidence": "", "next_step": ""}
DUE = "9999-12-31"


@dataclass
class Investigation:
    id: str
    days: int
    criterion: str
    options: list


class Worksheet:
    """Its options, criteria and investigations go by the names that they were first given.

    It remembers the scores and the investigations that it has saved, since reading the largest
    worksheet before each change would be slow. A `kind` is "options" or "criteria".
    """

    def __init__(self, chief, question, background=""):
        self.chief, self.ids = chief, {"options": {}, "criteria": {}}
        self.specialists, self.estimates, self.investigations = {}, {}, {}
        self.id = chief.call("worksheets/start", topic={"question": question, "background": background})

    def address(self, tab):
        return f"/worksheets/{self.id}?tab={tab}"

    def read(self):
        return self.chief.call("worksheets/one", id=self.id)

    def lead(self, path, **arguments):
        return self.chief.call(path, sheet_id=self.id, **arguments)

    def as_specialist(self, criterion, path, **arguments):
        return self.specialists[criterion].call(path, sheet_id=self.id, **arguments)

    def add_option(self, name, **rest):
        self.ids["options"][name] = self.lead("options/add", option={"name": name} | rest)

    def add_criterion(self, name, specialist, **rest):
        criterion = {"name": name, "specialist_id": specialist.user_id} | rest
        self.ids["criteria"][name] = self.lead("criteria/add", criterion=criterion)
        self.specialists[name] = specialist

    def update(self, kind, key, **fields):
        id = self.ids[kind][key]
        was = self.read()["figures"][kind][id]
        self.lead(f"{kind}/update", id=id, change={"was": was, "now": was | fields})

    def remove(self, kind, key):
        id, shown = self.ids[kind][key], self.read()
        figures, investigations = shown["figures"], shown["plan"]["open"]
        scores = [[cell, score] for cell, score in figures["scores"] if id in cell.values()]
        cancelled = [it for it in investigations if it["criterion_id"] == id or it["option_ids"] == [id]]
        target = {"option" if kind == "options" else "criterion": id}
        seen = {"target": target, "name": figures[kind][id]["name"], "scores": scores, "cancelled": cancelled}
        self.lead("removing/remove", seen=seen)

    def set_topic(self, **fields):
        was = self.read()["topic"]
        self.chief.call("worksheets/set_topic", id=self.id, change={"was": was, "now": was | fields})

    def basis(self):
        shown = self.read()
        plan = shown["plan"]
        plan["finished_count"] = len(plan.pop("finished"))
        return {"topic": shown["topic"], "figures": shown["figures"], "plan": plan}

    def choose(self, option, reason):
        self.lead("choice/make", seen=self.basis(), option_id=self.ids["options"][option], reason=reason)

    def delete(self):
        self.chief.call("worksheets/delete", id=self.id, seen=self.basis())

    def set_budget(self, days):
        self.lead("budget/set", change={"was": self.read()["plan"]["budget"], "now": days})

    def score(self, option, criterion, low, high, **notes):
        cell = {"option_id": self.ids["options"][option], "criterion_id": self.ids["criteria"][criterion]}
        was = self.estimates.get((option, criterion), BLANK)
        now = was | {"low": low, "high": high} | notes
        self.as_specialist(criterion, "scores/set", cell=cell, change={"was": was, "now": now})
        self.estimates[option, criterion] = now

    def propose(self, work, criterion, options, days):
        """Give the options in the worksheet's order."""
        proposal = {"work": work, "days": days, "criterion_id": self.ids["criteria"][criterion]}
        proposal["option_ids"] = [self.ids["options"][option] for option in options]
        id = self.as_specialist(criterion, "investigations/propose", proposal=proposal)
        self.investigations[work] = Investigation(id, days, criterion, options)

    def terms(self, work):
        return {"work": work, "days": self.investigations[work].days}

    def set_days(self, work, days):
        it, was = self.investigations[work], self.terms(work)
        change = {"was": was, "now": was | {"days": days}}
        self.as_specialist(it.criterion, "investigations/update", id=it.id, change=change)
        it.days = days

    def approve(self, work):
        seen = next(it for it in self.read()["plan"]["open"] if it["id"] == self.investigations[work].id)
        self.lead("budget/approve", seen=seen, due=DUE)

    def approve_suggestion(self, works):
        """The server refuses this unless it suggests just these."""
        seen = {self.investigations[work].id: self.terms(work) for work in works}
        self.lead("budget/approve_suggestion", seen=seen, due=DUE)

    def finish(self, work, low, high, finding):
        """Gives the same range to each score that it covers."""
        it, seen, ranges = self.investigations.pop(work), [], []
        for option in it.options:
            was = self.estimates.get((option, it.criterion), BLANK)
            seen.append({"evidence": was["evidence"], "next_step": was["next_step"]})
            ranges.append({"option_id": self.ids["options"][option], "low": was["low"], "high": was["high"]})
        change = {"was": ranges, "now": [was | {"low": low, "high": high} for was in ranges]}
        self.as_specialist(it.criterion, "finishing/finish", id=it.id, seen=seen, change=change, finding=finding)
        for option in it.options:
            self.estimates[option, it.criterion] = BLANK | {"low": low, "high": high, "evidence": finding}
