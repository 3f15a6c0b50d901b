"""A matter on the built server, as src/cast.tests has one in a scene. Mia mediates, Ann acts for Acme, and Bo for Bolt."""


# `clauses` has each title's options. Option j of clause i gets the id 10 * i + j, and a conflict is a pair of those.
def agenda_of(clauses, conflicts):
    return {
        "clauses": [
            {"id": i, "title": title, "options": [{"id": 10 * i + j, "wording": it} for j, it in enumerate(options)]}
            for i, (title, options) in enumerate(clauses.items())
        ],
        "conflicts": [{"id": i, "first": a, "second": b} for i, (a, b) in enumerate(conflicts)],
    }


class Matter:
    """Both lawyers have accepted, and the agenda is saved. The methods are about the latest round."""

    def __init__(self, people, agenda, title="Supply deal", background=""):
        self.mediator, first, second = people
        self.id = self.mediator.call(
            "matters/open",
            heading={"title": title, "background": background},
            first={"party": "Acme", "email": first.email},
            second={"party": "Bolt", "email": second.email},
        )
        for lawyer in (first, second):
            lawyer.call("invitations/answer", seen=lawyer.call("invitations/list")[0], accepts=True)
        self.agenda, self.round = {}, 0
        self.save_agenda(agenda)

    def overview(self):
        return self.mediator.call("overview/get", id=self.id)

    def save_agenda(self, agenda):
        self.mediator.call("agenda/save", id=self.id, change={"was": self.agenda, "now": agenda})
        self.agenda = agenda

    def open_round(self, note=""):
        self.mediator.call("rounds/open", id=self.id, seen=self.agenda, note=note)
        self.round += 1

    def call_off(self, stage="scoring"):
        self.mediator.call("rounds/call_off", id=self.id, number=self.round, seen={"stage": stage})

    def worksheet(self, lawyer):
        return lawyer.call("sheets/mine", id=self.id, number=self.round)

    # `verb` is "save", "seal" or "keep".
    def send_sheet(self, lawyer, verb, sheet):
        change = {"was": self.worksheet(lawyer)["sheet"], "now": sheet}
        lawyer.call(f"sheets/{verb}", id=self.id, number=self.round, change=change)

    def answer(self, lawyer, accepts):
        lawyer.call("proposals/answer", id=self.id, number=self.round, accepts=accepts)
