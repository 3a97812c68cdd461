// Works out which invoice each message is about, from its own words and its reply chain.
import graph
import ./grouping { positions_by }
import ./invoices { Key }

// One message between a pair of carriers. Neither list of invoices has repeats.
pub data Link {
  id: Text? = none,
  ancestors: List<Text> = [],  // nearest first
  in_subject: List<Key> = [],
  in_body: List<Key> = [],
}

pub type Finding =
  | invoice(Key)
  | nothing
  | several        // it names more than one invoice
  | contradiction  // its text names one invoice, and the message it answers is about another
  | mixed_chain    // it names none, and its chain is about more than one

// `inherited` is the finding for the message that this one answers. The subject outranks that,
// since people often begin a new dispute by replying to an old one and changing the subject.
fn decide(link: Link, inherited: Finding) -> Finding {
  // A message is only filed under an invoice that it names or answers.
  claim if result is :invoice(key) {
    link.in_subject.has(key) or link.in_body.has(key) or inherited == :invoice(key)
  }

  // It's never filed under one invoice while its subject names another, or while it only names
  // others.
  claim if result is :invoice(key) {
    every named in link.in_subject { named == key }
  }

  claim if result is :invoice(key) and link.in_subject.is_empty() {
    link.in_body.is_empty() or link.in_body.has(key)
  }

  // A message is filed if its subject names one invoice, or it's a plain reply to one that is.
  claim if link.in_subject is [only] { result == :invoice(only) }
  claim if link.in_subject.is_empty() and link.in_body.is_empty() and inherited is :invoice(_) {
    result == inherited
  }

  if link.in_subject is [only] { return :invoice(only) }
  if not link.in_subject.is_empty() { return :several }
  if inherited is :invoice(key) {
    return if link.in_body.is_empty() or link.in_body.has(key) { inherited } else { :contradiction }
  }

  match link.in_body {
    [] => if inherited is :nothing { :nothing } else { :mixed_chain }
    [only] => :invoice(only)
    else => :several
  }
}

// Returns a finding for each link.
pub fn find_invoices(links: [Link]) -> List<Finding> {
  claim result.size == links.size
  claim every at, link in links {
    if link.in_subject is [only] { result[at] == :invoice(only) }
  }

  by_id = positions_by(links, link => link.id)
  var findings = follow_replies(links, links.map(link => find_parent(link, by_id)))
  fill_from_threads(edit findings, links, label_threads(links, by_id))
  findings
}

// The positions of the messages with each ID. Faulty mail programs give one ID to several.
type PositionsById = Map<Text, List<Size>>

// The nearest ancestor that's in the mailbox, unless its ID could mean several messages.
fn find_parent(link: Link, by_id: PositionsById) -> Size? {
  nearest = try link.ancestors.first_where(id => link.id != id and by_id.has(id))
  if by_id.get(nearest) is some([only]) { only } else { none }
}

// Returns each position after its parent's. Forged IDs can make a cycle, and then one of them has
// to come before its parent.
pub fn parents_first(parents: [Size?]) -> List<Size> {
  claim every at in 0..parents.size { result.has(at) }

  var order = List<Size>(), is_seen = List.filled(parents.size, false)
  for start in 0..parents.size {
    invariant every at in 0..parents.size {
      if is_seen[at] { order.has(at) }
    }

    var unseen = List<Size>(), next: Size? = start
    while next is some(at) and not is_seen[at] {
      invariant is_seen[start] or next == start

      is_seen[at] = true
      unseen.push(at)
      next = parents[at]
    }

    order += unseen.reversed()
  }

  order
}

// Decides each message after its parent, even if a wrong clock dated it earlier. In a cycle, the
// first to be decided inherits nothing.
fn follow_replies(links: [Link], parents: [Size?]) -> List<Finding> {
  require parents.size == links.size
  claim result.size == links.size
  claim every at, link in links {
    if link.in_subject is [only] { result[at] == :invoice(only) }
  }

  var findings = List.filled(links.size, Finding.nothing)
  order = parents_first(parents)
  for index, at in order {
    invariant every done in order[..index] {
      if links[done].in_subject is [only] { findings[done] == :invoice(only) }
    }

    inherited: Finding = if parents[at] is some(parent) { findings[parent] } else { :nothing }
    findings[at] = decide(links[at], inherited)
  }

  findings
}

// Gives two messages the same label if replies connect them, even through mail that's missing.
fn label_threads(links: [Link], by_id: PositionsById) -> List<Size> {
  var threads = graph.UnionFind.new(), first_to_mention = Map<Text, Size>()
  for at, link in links {
    own_id: List<Text> = if link.id is some(id) { [id] } else { [] }
    for id in own_id + link.ancestors {
      if by_id.get(id) is some([_, _, ..]) { continue }
      _ = threads.union(at, first_to_mention.get_or_insert(id, at))
    }
  }

  threads.labels(links.size)
}

// A thread often begins before anyone gives the invoice's number. Those messages join its dispute,
// but only if the whole thread names no other invoice.
fn fill_from_threads(edit findings: List<Finding>, links: [Link], threads: [Size]) {
  claim findings.size == (old findings).size
  claim every at, finding in old findings { finding is :nothing or findings[at] == finding }

  var named = List.filled(links.size, Set<Key>())
  for at, link in links { named[threads[at]].extend(link.in_subject + link.in_body) }

  for at in 0..links.size {
    keys = named[threads[at]]
    if findings[at] is not :nothing or keys.is_empty() { continue }
    findings[at] = if keys.size == 1 { :invoice(keys.keys()[0]) } else { :mixed_chain }
  }
}
