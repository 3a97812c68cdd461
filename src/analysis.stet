// The steps between reading the inputs and printing the report, in their order.
import ./calendar { Calendar, Day }
import ./carriers { Carriers }
import ./cautions { Caution }
import ./decisions { Decision }
import ./disputes { Outcome }
import ./mail { Message }
import ./matching { Leftover }
import ./recognition

// `cautions` has a list for each dispute.
pub data Analysis { outcome: Outcome, cautions: List<List<Caution>>, leftovers: List<Leftover> }

// `messages` are as they were read, in the mailbox's order.
pub fn analyze(
  take messages: List<Message>,
  decided: [Decision],
  carriers: Carriers,
  calendar: Calendar,
  today: Day,
) -> Analysis {
  matches = matching.attach(edit messages, decided, carriers, today)
  recognition.add_known_invoices(edit messages, carriers, today)
  outcome = disputes.track(messages, carriers, calendar, today)
  checks = cautions.find(outcome, carriers, today)
  leftovers = matching.find_leftovers(decided, matches, outcome)
  Analysis { outcome, cautions: checks, leftovers }
}
