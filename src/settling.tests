// Checks which sentences settle against README.md's list of plain forms, written out in full.
import ./wording { Meaning }

// Every way to take one choice from each slot, as words.
fn combinations(slots: [Str]) -> List<List<Text>> {
  var phrases: List<Text> = [""]
  for slot in slots {
    phrases = phrases.flat_map(start => slot.split('|').map(choice => "{start} {choice}"))
  }

  phrases.map(phrase => phrase.words().map(word => copy word))
}

const settled = "settled|resolved"
const in_full = "|in full"
const invoice = "NW-2041|invoice NW-2041|the dispute on invoice NW-2041"

// These leave out "now", which may come anywhere.
const forms = combinations([settled, in_full])
  + combinations(["this|{invoice}", "is|has been", settled, in_full])
  + combinations(["this|the", "dispute|matter|claim", "is|has been", settled, in_full])
  + combinations(["we consider", "this|the", "dispute|matter|claim", settled, in_full])
  + combinations(["we", "|hereby", "withdraw", "the|our|this", "dispute", in_full])

fn says(text: Str, meaning: Meaning) -> Bool {
  wording.read(text, ["NW-"]).statements.any(statement => {
    statement.meaning == meaning and statement.applies_to("NW2041")
  })
}

test "every listed form settles, with or without now" {
  for form in forms {
    expect says("{form.join(" ")}.", :settles)
    for at in 0..=form.size {
      expect says("{form[..at].join(" ")} now {form[at..].join(" ")}.", :settles)
    }
  }
}

// The forms' own words, some others that people use, and any run of letters at all.
const vocabulary = Set.of(forms.flat_map(form => form)).keys()
  + combinations(["please till doubt ask that as mark having nearly you your when not , :"])[0]

type Word = known(u8) | made_up(u8, u8, u8)
type Change = insert(u8, Word) | swap(u8, Word) | remove(u8)
type Changes = List<Change> where it.size <= 4

fn Word.spelling(self) -> Text {
  match self {
    :known(index) => vocabulary[Int(index) % vocabulary.size]
    :made_up(a, b, c) => [a, b, c].map(byte => "{Char(byte % 26 + 'a')}").join("")
  }
}

// A sentence that's about settling may object, but it's never passed over in silence.
fn expect_settles_only_if_listed(sentence: [Text]) {
  text = "{sentence.join(" ")}."
  expect says(text, :settles) == forms.has(sentence.filter(word => word != "now"))
  if sentence.any(word => word is "settled" | "resolved" | "withdraw") {
    expect says(text, :settles) or says(text, :may_settle) or says(text, :objects)
  }
}

test "one more word stops a form from settling, unless it makes another form" {
  set_time_limit(120s)
  for form in forms.filter(form => not form.has("resolved") and not form.has("full")) {
    for at in 0..=form.size {
      for word in vocabulary {
        expect_settles_only_if_listed(form[..at] + [word] + form[at..])
      }
    }
  }
}

test "whatever words are changed, only a listed form settles" (index: u16, changes: Changes) {
  var sentence = forms[Int(index) % forms.size]
  for change in changes {
    match change {
      :insert(at, word) => sentence.insert(Int(at) % (sentence.size + 1), word.spelling())
      :swap(at, word) => sentence[Int(at) % sentence.size] = word.spelling()
      :remove(at) => if sentence.size > 1 { _ = sentence.remove(Int(at) % sentence.size) }
    }
  }

  expect_settles_only_if_listed(sentence)
}

test "a form doesn't settle when it's only a piece of a sentence" {
  setting = each(
    "Send the credit; FORM.",
    "FORM; provided that the credit arrives.",
    "FORM... if you pay.",
    "FORM!?",
    "FORM\u{ff1f}",
    "Tell us when it's paid, i.e. FORM.",
    "Please tell north ltd. FORM.",
    "See the file march.FORM.xlsx",
    "Please confirm the following:\n\nFORM.",
    "Please let us know as soon as\n\nFORM.",
    "FORM\n\nonce the credit arrives.",
    "Your portal says \"Ticket 12. FORM.\" It isn't.",
    "You wrote \u{201c}We checked. FORM. Please pay.\u{201d}",
  )
  for form in forms {
    text = setting.replace("FORM", form.join(" "))
    expect not says(text, :settles) and says(text, :may_settle)
  }
}

test "a form settles among other sentences" {
  setting = each(
    "FORM",
    "thanks. FORM! goodbye",
    "Hi Raj\n\nFORM\n\nAnn",
    "Dear Raj;\r\n\r\nThank you.\r\nFORM.\r\n\r\nwww.harbor.example",
    "Did the \"March\" credit arrive? Yes; today. *FORM.* Anything else?",
    "A stray \" mark.\n\nFORM.",
    "On Monday, Raj wrote:\n\n\nFORM.",
    "Thank you, North Ltd. FORM.",
  )
  for form in forms {
    sentence = form.join(" ")
    expect says(setting.replace("FORM", sentence[..1].upper_ascii() + sentence[1..]), :settles)
  }
}

table Cell | text: Str {
  settled  | "Settled"
  resolved | "RESOLVED"
  in_full  | "Settled in full"
  now      | "Now resolved"
  disputed | "Disputed"
  invoice  | "NW-2077"
  amount   | "4,200.00"
  remark   | "The routing fault was fixed."
  empty    | ""
}

// Whatever else a table or a list with headings has, it has a figure or a remark.
test "no heading or table's cell settles" (before: List<Cell>, after: List<Cell>) {
  cells = before + [each(Cell.amount, :remark)] + after
  text = cells.map(cell => cell.text).join(each("\n\n", "\r\n \r\n", "\t", " | "))
  expect not says(text, :settles)
}

test "a form that's reworded without being denied may settle, and doesn't object" {
  lead_in = each("As far as we are concerned", "So far as we know", "Under credit note no. 88")
  label = each("invoice no.", "Invoice No:", "Inv. No", "ref no #")
  for form in forms {
    text = "{lead_in} {form.join(" ").replace("invoice", label)}."
    expect says(text, :may_settle) and not says(text, :objects)
  }
}

test "a form may settle, whatever another clause of its sentence denies" {
  other = each("we have no further claims", "we will not reopen it", "we disagree with the rate")
  link = each(",", " and", ", but", " so", " because", " although")
  for form in forms {
    expect says("{other}{link} {form.join(" ")}.", :may_settle)
    expect says("{form.join(" ")}{link} {other}.", :may_settle)
  }
}

test "a form that's denied objects" {
  denial = each("not", "far from", "by no means", "no longer", "not yet reviewed and")
  for form in forms.filter(form => form.has("is")) {
    expect says("{form.join(" ").replace(" is ", " is {denial} ")}.", :objects)
  }

  expect says("No NW-2041 charges are settled.", :objects)
}
