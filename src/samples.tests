// Carriers and messages for other modules' tests.
import time
import ./calendar { Day }
import ./carriers { Carriers }
import ./mail { Message, Sent }

pub const monday: Day = 20_514  // March 2, 2026

pub fn three_carriers() -> Carriers {
  carriers.read("domain,window,invoice_prefix\nharbor.x,own,HB-\nnorth.x,3,NW-\nsouth.x,5,\n")
}

pub fn sent_on(day: Day) -> Sent {
  Sent { moment: time.Date.from_day_number(day).start_of_day(), day }
}

// `from` and `to` are names such as north.
pub fn message(from: Str, to: Str, number: Int = 1) -> Message {
  Message {
    number,
    id: "{number}@{from}",
    sender: "ann@{from}.x",
    to: to.words().map(name => "bo@{name}.x"),
    sent: sent_on(monday),
  }
}
