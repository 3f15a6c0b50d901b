// Clauses that are often in dispute, for a mediator to start from.
import ../../share/clauses { Clause, Option }

pub data Precedent { key title: Text, wordings: List<Text> }

pub const precedents: List<Precedent> = [
  Precedent {
    title: "Payment time",
    wordings: ["30 days from invoice", "45 days from invoice", "60 days from invoice"],
  },
  Precedent {
    title: "Liability limit",
    wordings: ["6 months' fees", "12 months' fees", "24 months' fees", "No limit"],
  },
  Precedent {
    title: "Termination notice",
    wordings: ["30 days, for any reason", "90 days, for any reason", "Only for material breach"],
  },
  Precedent { title: "Warranty period", wordings: ["90 days", "12 months", "24 months"] },
  Precedent {
    title: "Ownership of work",
    wordings: [
      "The customer owns it",
      "The supplier owns it, and gives an exclusive license",
      "The supplier owns it, and may license it to others",
    ],
  },
  Precedent {
    title: "Disputes",
    wordings: ["The customer's home courts", "The supplier's home courts", "Neutral arbitration"],
  },
]

pub fn Precedent.clause(self) -> Clause {
  options = @wordings.map(wording => Option { id: new_row_id(), wording })
  Clause { id: new_row_id(), title: @title, options }
}

pub fn new_row_id() -> Int { Random.below(1 << 50) }
