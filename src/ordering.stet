// Puts messages in the order that they were sent.
import ./chains
import ./mail { Message }

// Whether both are dated, and `first` is the later.
pub spec fn is_later(first: Message, second: Message) -> Bool {
  first.sent is some(a) and second.sent is some(b) and a.moment > b.moment
}

pub spec fn is_sorted(messages: [Message]) -> Bool {
  every j in 0..messages.size {
    every i in 0..j { not is_later(messages[i], messages[j]) }
  }
}

// Within one second, a reply comes after what it answers. Undated messages come first.
pub fn sort(edit messages: List<Message>) {
  claim is_permutation(messages, old messages)
  claim is_sorted(messages)

  corrected = correct_depths(messages)
  messages.sort_by(message => {
    (time_of(message), corrected.get(message.number) else message.ancestors.size)
  })
}

fn time_of(message: Message) -> Int { message.sent?.moment.micros() else Int.min_value() }

// A reply usually lists more ancestors than its parent does, but some mail programs only give the
// nearest. Returns a greater depth for each reply that needs one, by its number.
fn correct_depths(messages: [Message]) -> Map<Int, Int> {
  parents = parents_in_same_second(messages)
  var corrected = Map<Int, Int>()
  for at in chains.parents_first(parents) {
    parent = messages[parents[at] else continue]
    depth = corrected.get(parent.number) else parent.ancestors.size
    if messages[at].ancestors.size <= depth { corrected[messages[at].number] = depth + 1 }
  }

  corrected
}

// Mail that's set aside has no say in the order of the rest.
fn parents_in_same_second(messages: [Message]) -> List<Size?> {
  var first_with_id = Map<(Int, Str), Size>()
  for at, message in messages {
    if message.is_set_aside() { continue }
    if message.id is some(id) { _ = first_with_id.get_or_insert((time_of(message), id), at) }
  }

  messages.map(message => {
    if message.is_set_aside() { return none }
    others = message.ancestors.filter(id => message.id != id)
    others.filter_map(id => first_with_id.get((time_of(message), id))).first()
  })
}
