import ./samples { message, monday, sent_on, three_carriers }

fn route_of(tested: Message) -> Route { find_route(tested, three_carriers(), monday) }

const north_to_harbor = Route { sender: "north.x", recipient: "harbor.x" }

test "colleagues and outsiders among the recipients don't matter" {
  expect route_of(message("north", "north harbor auditor harbor")) == north_to_harbor
}

test "Cc only counts if To has no other carrier" {
  expect route_of(Message { ..message("north", "harbor"), copied_to: ["cy@south.x"] })
    == north_to_harbor
  expect route_of(Message { ..message("north", "north"), copied_to: ["cy@harbor.x"] })
    == north_to_harbor
}

test "a message with no clear route has a flaw" {
  good = message("north", "harbor")
  expect route_of(Message { ..good, is_draft: true }) fails :draft
  expect route_of(Message { ..good, sender: none }) fails :no_sender
  expect route_of(message("auditor", "harbor")) fails :unknown_sender
  expect route_of(Message { ..good, sent: none }) fails :no_date
  expect route_of(Message { ..good, sent: sent_on(monday + 1) }) fails :after_report_date
  expect route_of(message("north", each("north", "auditor", ""))) fails :no_other_carrier
  expect route_of(message("north", "harbor south")) fails :several_carriers
  expect route_of(Message {
    ..good,
    reply_to: each("cy@harbor.x", "cy@south.x"),
  }) fails :through_list
}

test "a list's mail is its Reply-To carrier's, unless its kind or date rules it out" {
  listed = Message {
    ..message("north", each("harbor", "north", "harbor south")),
    reply_to: "cy@south.x",
  }

  expect writer_behind_list(listed, three_carriers(), monday) == "cy@south.x"
  senders_own = each(
    Message { ..listed, is_draft: true },
    Message { ..listed, sent: none },
    Message { ..listed, reply_to: "cy@north.x" },
    Message { ..listed, reply_to: "cy@auditor.x" },
  )
  expect writer_behind_list(senders_own, three_carriers(), monday) is none
}
