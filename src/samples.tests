// Carriers and messages that have already been read, for the tests of single modules.
import time
import ./calendar { Day }
import ./carriers { Carriers }
import ./mail { Message, Sent }
import ./wording

pub const monday: Day = 20_514  // March 2, 2026

pub fn three_carriers() -> Carriers {
  carriers.read("domain,window,invoice_prefix\nharbor.x,own,HB-\nnorth.x,3,NW-\nsouth.x,5,\n")
}

pub fn sent_on(day: Day) -> Sent {
  Sent { moment: time.Date.from_day_number(day).start_of_day(), day }
}

// `from` and `to` are names such as north.
pub fn message(from: Str, to: Str, number: Int = 1) -> Message {
  Message {
    number,
    id: "{number}@{from}",
    sender: "ann@{from}.x",
    to: to.words().map(name => "bo@{name}.x"),
    sent: sent_on(monday),
  }
}

// A message with words in it. Number n is sent n days after Monday, and `answers` lists IDs.
pub fn worded(
  number: Int,
  from: Str,
  to: Str,
  subject: Str,
  body: Str = "",
  answers: Str = "",
) -> Message {
  in_subject = wording.read(subject, ["NW-"])
  in_body = wording.read(body, ["NW-"])
  Message {
    ..message(from, to, number),
    ancestors: answers.words().map(id => copy id),
    sent: sent_on(monday + number),
    subject,
    subject_invoices: in_subject.invoices,
    subject_codes: in_subject.codes,
    body_invoices: in_body.invoices,
    statements: in_body.statements,
  }
}
