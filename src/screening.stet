// Says whose mail a message is and whom it went to, or else the flaw that keeps it out of every
// history.
import ./calendar { Day }
import ./carriers { Carriers, Name }
import ./mail { Message }

pub data Route { sender: Name, recipient: Name }

// The same in both directions.
pub fn pair_of(route: Route) -> (Name, Name) {
  if route.sender < route.recipient {
    (route.sender, route.recipient)
  } else {
    (route.recipient, route.sender)
  }
}

pub table Flaw      | text: Str {
  set_aside         | "you set it aside"
  draft             | "it's a draft"
  bounce            | "it's a bounce"
  no_sender         | "its sender can't be read"
  unknown_sender    | "its sender isn't a listed carrier"
  no_date           | "its date can't be read"
  after_report_date | "it's dated after the report"
  no_other_carrier  | "it isn't addressed to another listed carrier"
  several_carriers  | "it's addressed to more than one other carrier"
  through_list      | "it may have come through a list"
}

// Whether the message's From address belongs to `carrier`.
pub spec fn is_from(message: Message, carrier: Name, carriers: Carriers) -> Bool {
  message.sender is some(address) and carriers.owner_of(address) == carrier
}

// Whether its From and its Reply-To belong to different carriers, so that either may have written
// it.
pub spec fn has_two_writers(message: Message, carriers: Carriers) -> Bool {
  message.sender is some(sender)
    and message.reply_to is some(reply_to)
    and carriers.owner_of(sender) is some(one)
    and carriers.owner_of(reply_to) is some(other)
    and one != other
}

// Whether `addresses` have one of `recipient`'s, and no other carrier's but the sender's.
spec fn reach_only(addresses: [Text], sender: Name, recipient: Name, carriers: Carriers) -> Bool {
  (any address in addresses { carriers.owner_of(address) == recipient })
    and every address in addresses {
      if carriers.owner_of(address) is some(owner) { owner == sender or owner == recipient }
    }
}

spec fn reach_another(addresses: [Text], sender: Name, carriers: Carriers) -> Bool {
  any address in addresses {
    carriers.owner_of(address) is some(owner) and owner != sender
  }
}

// Whether a message went from one carrier to one other. Cc and Bcc only count if To has no other
// carrier.
pub spec fn goes(message: Message, sender: Name, recipient: Name, carriers: Carriers) -> Bool {
  opaque
  sender != recipient
    and is_from(message, sender, carriers)
    and not has_two_writers(message, carriers)
    and if reach_another(message.to, sender, carriers) {
      reach_only(message.to, sender, recipient, carriers)
    } else {
      reach_only(message.copied_to, sender, recipient, carriers)
    }
}

// Whether a message isn't set aside, a draft or a bounce, and is dated no later than `today`.
pub spec fn counts_on(message: Message, today: Day) -> Bool {
  not message.is_set_aside()
    and not message.is_draft
    and not message.is_bounce()
    and message.sent is some(sent)
    and sent.day <= today
}

// A note between colleagues has no route, so it never counts as an answer to the other side.
pub fn find_route(message: Message, carriers: Carriers, today: Day) -> Route fails Flaw {
  claim if succeeds {
    result.sender != result.recipient
      and counts_on(message, today)
      and goes(message, result.sender, result.recipient, carriers)
  }

  // No mail from one carrier to another is left out.
  claim every sender: Name {
    every recipient: Name {
      if counts_on(message, today) and goes(message, sender, recipient, carriers) {
        succeeds and result.sender == sender and result.recipient == recipient
      }
    }
  }

  route = find_stated_route(message, carriers, today)
  if foreign_reply_to(message, route.sender, carriers) is not none { fail Flaw.through_list }
  route
}

pub fn has_route(message: Message, carriers: Carriers, today: Day) -> Bool {
  _ = find_route(message, carriers, today) catch _ { return false }
  true
}

// The route that From and the recipients give, whatever Reply-To says. So it's the same for all of
// a message's copies, even if a list added its Reply-To to some.
pub fn find_stated_route(message: Message, carriers: Carriers, today: Day) -> Route fails Flaw {
  sender = find_sender(message, carriers, today)
  Route { sender, recipient: find_recipient(message, sender, carriers) }
}

// A team's list puts its own address in From and the writer's in Reply-To, which makes another
// carrier's mail look like the team's own. Returns that writer's address, even if the list changed
// the recipients too. Mail that's left out for its kind or its date is taken for its sender's.
pub fn writer_behind_list(message: Message, carriers: Carriers, today: Day) -> Str? {
  from message

  if message.reply_to is none { return none }
  sender = find_sender(message, carriers, today) catch _ { return none }
  foreign_reply_to(message, sender, carriers)
}

// The Reply-To address, if it belongs to a listed carrier other than `sender`.
fn foreign_reply_to(message: Message, sender: Name, carriers: Carriers) -> Str? {
  from message

  if message.reply_to is some(address)
      and carriers.owner_of(address) is some(owner)
      and owner != sender {
    address
  } else {
    none
  }
}

// The carrier in From, unless the message's kind or date rules it out.
fn find_sender(message: Message, carriers: Carriers, today: Day) -> Name fails Flaw {
  if message.is_set_aside() { fail Flaw.set_aside }
  if message.is_draft { fail Flaw.draft }
  if message.is_bounce() { fail Flaw.bounce }
  address = message.sender else fail Flaw.no_sender
  sender = carriers.owner_of(address) else fail Flaw.unknown_sender
  sent = message.sent else fail Flaw.no_date
  if sent.day > today { fail Flaw.after_report_date }
  sender
}

// A third carrier on the Cc line doesn't make it unclear who is being answered.
fn find_recipient(message: Message, sender: Name, carriers: Carriers) -> Name fails Flaw {
  addressed = other_carriers(message.to, sender, carriers)
  recipients = if addressed.is_empty() {
    other_carriers(message.copied_to, sender, carriers)
  } else {
    addressed
  }

  recipient = recipients.first() else fail Flaw.no_other_carrier
  if recipients.any(other => other != recipient) { fail Flaw.several_carriers }
  recipient
}

fn other_carriers(addresses: [Text], sender: Str, carriers: Carriers) -> List<Name> {
  claim every name in result {
    name != sender and any address in addresses { carriers.owner_of(address) == name }
  }

  claim every address in addresses {
    if carriers.owner_of(address) is some(name) and name != sender { result.has(name) }
  }

  addresses.filter_map(address => carriers.owner_of(address)).filter(name => name != sender)
}
