// Finds the mail outside a dispute's history that may concern it, by an invoice that it names or a
// message that it answers.
import ./calendar { Day }
import ./carriers { Carriers }
import ./disputes { Dispute, Outcome, Unplaced }
import ./invoices { Key }
import ./mail { Message }
import ./screening { writer_behind_list }

// `writer` is the address of whoever is taken to have written the message.
pub data Stray { message: read Message, writer: Str? }

// Has the mail in every history, and the unplaced mail that could count. A message is given by its
// number.
pub type Index {
  by_number: Map<Int, Stray> = Map(),
  naming: Map<Key, List<Int>>,                  // for each disputed invoice
  answering: Map<Text, List<Int>> = Map(),      // the unplaced replies to each ID
  plain_replies: Map<Text, List<Int>> = Map(),  // those in `answering` that name no invoice
}

pub fn Index.new(outcome: Outcome, carriers: Carriers, today: Day) -> Index {
  var index = Index {
    naming: Map.of(outcome.disputes, dispute => (dispute.case.invoice.key, List<Int>())),
  }

  for dispute in outcome.disputes {
    for entry in dispute.history { index.add_placed(entry.message, dispute.case.invoice.key) }
  }

  for each in outcome.unplaced {
    list_writer = writer_behind_list(each.message, carriers, today)
    if could_count(each, list_writer, carriers, today) { index.add_unplaced(each, list_writer) }
  }

  index
}

// Copies, drafts, later mail, notes between colleagues and mail that the analyst set aside wouldn't
// count, whatever they're about.
fn could_count(each: Unplaced, list_writer: Str?, carriers: Carriers, today: Day) -> Bool {
  // Later mail may be listed with another reason.
  if each.message.sent is some(sent) and sent.day > today { return false }
  match each.reason {
    :copy_of(_) | :flaw(:set_aside) | :flaw(:draft) => false
    :flaw(:no_other_carrier) => list_writer is not none or may_go_outside(each.message, carriers)
    else => true
  }
}

// Whether it has no recipient that can be read, or one who isn't a listed carrier's.
fn may_go_outside(message: Message, carriers: Carriers) -> Bool {
  recipients = message.to + message.copied_to
  recipients.is_empty() or recipients.any(address => carriers.owner_of(address) is none)
}

// A list's mail is unplaced before its invoices are looked at, so its reason doesn't say.
fn names_no_invoice(each: Unplaced, list_writer: Str?) -> Bool {
  each.reason is :no_invoice | :mixed_chain
    or (list_writer is not none and each.message.invoice_keys().is_empty())
}

// Mail in one history may concern another dispute, unless the analyst said where it belongs.
fn Index.add_placed(edit self, message: read Message, invoice: Key) {
  from message

  @by_number[message.number] = Stray { message, writer: message.sender }
  if not message.is_assigned() { @add_names(message, except: invoice) }
}

fn Index.add_unplaced(edit self, each: read Unplaced, list_writer: Str?) {
  from each, list_writer

  number = each.message.number
  @by_number[number] = Stray { message: each.message, writer: list_writer else each.message.sender }
  @add_names(each.message)
  is_plain = names_no_invoice(each, list_writer)
  for id in each.message.ancestors {
    @answering.get_or_insert(id, []).push(number)
    if is_plain { @plain_replies.get_or_insert(id, []).push(number) }
  }
}

fn Index.add_names(edit self, message: Message, except: Key? = none) {
  var codes = message.subject_codes + message.body_codes + message.small_print.codes
  if message.is_assigned() { codes += message.subject_invoices }  // The decision may be a slip.
  loose = invoices.keys_within(message.subject)
    + message.body_invoices.flat_map(invoice => invoices.keys_within(invoice.written))
  for key in message.invoice_keys() + codes.map(code => code.key) + loose {
    if except != key and edit @naming.get(key) is some(numbers) { numbers.push(message.number) }
  }
}

fn Index.get(self, number: Int) -> Stray {
  @by_number.get(number) else panic("each listed number is indexed")
}

// Returns a dispute's strays, in the mailbox's order.
pub fn Index.find(self, dispute: Dispute) -> List<Stray> {
  var numbers = Set.of(@naming.get(dispute.case.invoice.key) else [])
  own_ids = Set.of(dispute.history.filter_map(entry => entry.message.id))
  for id in own_ids { numbers.extend(@answering.get(id) else []) }

  // A plain reply may be about whatever its chain is, as when it answers mail about two invoices.
  var pending = dispute.history.map(entry => entry.message.number) + numbers.keys()
  var seen = Set<Text>()
  while pending.pop() is some(current) {
    for id in @get(current).message.chain_ids() {
      if not seen.add(id) { continue }
      for number in @plain_replies.get(id) else [] {
        if numbers.add(number) { pending.push(number) }
      }
    }
  }

  numbers.keys().sorted().map(number => @get(number))
}
