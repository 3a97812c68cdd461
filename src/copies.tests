import ./samples { message, monday, sent_on, three_carriers }

test "a copy has the same ID and says the same things" {
  first = message("north", "harbor")
  anonymous = Message { ..first, id: none }
  messages = [
    first,
    Message { ..first, number: 2, sent: sent_on(monday + 1) },
    Message { ..first, number: 3 },
    Message { ..anonymous, number: 4 },
    Message { ..anonymous, number: 5 },
  ]
  expect find_originals(messages, three_carriers(), monday) == [none, none, 1, none, none]
}

test "the first copy with a route counts, and those before it are copies of the first" {
  direct = message("north", "harbor")
  listed = Message { ..direct, reply_to: "team@harbor.x" }
  var messages = [listed, listed, direct, listed, direct]
  for at in 0..messages.size { messages[at].number = at + 1 }
  expect find_originals(messages, three_carriers(), monday) == [none, 1, none, 3, 3]
}
