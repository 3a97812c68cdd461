import random
import ./samples { message, monday, sent_on }

// One message in a thread. It answers an earlier one, and may not list the rest of its ancestors.
data Reply { parent: u8, lists_all: Bool, is_next_day: Bool }
type Replies = List<Reply> where it.size <= 30

fn thread_of(replies: [Reply]) -> List<Message> {
  var thread: List<Message> = [message("north", "harbor", 0)]
  for reply in replies {
    parent = thread[Int(reply.parent) % thread.size]
    day = parent.sent?.day else panic("each is dated")
    nearest: List<Text> = ["{parent.number}@north"]
    thread.push(Message {
      ..message("north", "harbor", thread.size),
      ancestors: if reply.lists_all { nearest + parent.ancestors } else { nearest },
      sent: sent_on(if reply.is_next_day { day + 1 } else { day }),
    })
  }

  thread
}

test "a reply comes after what it answers, in any mailbox" (replies: Replies, seed: u64) {
  var messages = thread_of(replies), rng = random.new(seed)
  rng.shuffle(edit messages)
  sort(edit messages)
  for at, each in messages {
    expect each.ancestors.all(id => messages[..at].any(earlier => earlier.id == id))
  }
}

test "messages that nothing else orders stay as they are in the mailbox" {
  var messages: List<Message> = [
    Message { ..message("north", "harbor", 1), sent: sent_on(monday + 1) },
    message("north", "harbor", 2),
    message("harbor", "north", 3),
    Message { ..message("north", "harbor", 4), sent: none },
  ]
  sort(edit messages)
  expect messages.map(each => each.number) == [4, 2, 3, 1]
}

test "messages that answer each other are all kept" {
  var messages: List<Message> = [
    Message { ..message("north", "harbor", 1), ancestors: ["1@north", "2@north"] },
    Message { ..message("north", "harbor", 2), ancestors: ["1@north"] },
  ]
  sort(edit messages)
  expect messages.map(each => each.number).sorted() == [1, 2]
}
