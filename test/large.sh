#!/bin/sh
# Runs a mailbox of 60,000 messages, newest first, through the built program, $PROGRAM, without
# decisions, with --brief and with decisions, and then one very large message.
set -eu

printf 'domain,window,invoice_prefix\nharbor.example,own,\nnorth.example,10,NW-\n' > carriers.csv

# Each dispute has six messages, of which only the first names the invoice. North's last is on
# Thursday, March 5, or a day later in every third dispute. Another third are settled.
awk 'BEGIN {
  filler = "Our call records for the Lisbon route differ from yours by 2,250 minutes this month.\n"
  for (i = 0; i < 3; i++) filler = filler filler
  for (turn = 5; turn >= 0; turn--) for (n = 0; n < 10000; n++) {
    north = turn == 1 || turn == 3 || (turn == 4 && n % 3 == 0)
    print "From a@b Mon Mar  2 10:00:00 2026"
    print "From: ann@" (north ? "north" : "harbor") ".example"
    print "To: bo@" (north ? "harbor" : "north") ".example"
    print "Date: " (2 + turn) " Mar 2026 10:00:00 +0000"
    print "Message-ID: <" n "." turn "@x>"
    if (turn > 0) print "In-Reply-To: <" n "." (turn - 1) "@x>"
    print "Subject: " (turn == 0 ? "NW-" n : "Re: traffic") "\n"
    print filler (turn == 0 ? "The total is wrong.\n" : "") (turn == 5 && n % 3 == 1 ? "This is settled.\n" : "")
  }
}' > large.mbox

"$PROGRAM" large.mbox --carriers carriers.csv --as-of 2026-03-20 > out
cat > expected <<'END'
Disputes as of 2026-03-20 (UTC): 3334 open, 3333 settled, 3333 lapsed
Messages: 60000 placed, 0 unplaced
END
head -n 2 out | diff expected -
test "$(grep -c '^  #' out)" = 60000

# With --brief, each settled dispute is a row of six messages, and the others are in full.
"$PROGRAM" large.mbox --carriers carriers.csv --as-of 2026-03-20 --brief > out
head -n 2 out | diff expected -
test "$(grep -c '^Invoice ' out)" = 6667
test "$(grep -cE '^  NW-[0-9]+ +north.example  harbor.example  2026-03-07 ( #[0-9]+){6}$' out)" = 3333

# Each message has a decision. North's second answer is ignored, and every other dispute is settled.
awk 'BEGIN {
  print "message,decision,invoice"
  for (n = 0; n < 10000; n++) for (turn = 0; turn < 6; turn++) {
    decision = turn == 3 ? "ignore," : turn < 5 ? "belongs,NW-" n : n % 2 ? "settles," : "neither,"
    print n "." turn "@x," decision
  }
}' > decisions.csv

"$PROGRAM" large.mbox --carriers carriers.csv --as-of 2026-03-20 --decisions decisions.csv > out
cat > expected <<'END'
Disputes as of 2026-03-20 (UTC): 1667 open, 5000 settled, 3333 lapsed
Messages: 50000 placed, 10000 unplaced
END
head -n 2 out | diff expected -
test "$(grep -c '^  Decided ' out)" = 50000
test "$(grep -c '^    you set it aside$' out)" = 10000

# One message that's larger than the mbox reader's usual limit of 256 MiB.
{
  printf 'From a@b\nFrom: ann@harbor.example\nTo: bo@north.example\nSubject: Dispute NW-1\n'
  printf 'Date: 2 Mar 2026 10:00:00 +0000\nContent-Type: application/zip\n\n'
  yes "$(printf '%075d' 0)" | head -n 3600000
} | "$PROGRAM" - --carriers carriers.csv --as-of 2026-03-02 > out
grep -qx 'Invoice NW-1: OPEN' out
