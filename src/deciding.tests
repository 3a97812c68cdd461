// What the analyst's decisions do to the report, and the IDs that they go by.
import server/scenarios { CommandResult, run_command }
import ./main
import ./threads { carrier_list, dispute_then, north }

const command = "mail --carriers carriers --as-of 2026-04-10"

const credit_note = "We accept your dispute and have issued credit note CN-881 for the full amount."

test "--ids adds each message's ID to its row" with scenarios {
  mailbox = dispute_then([(north, "9 Mar", credit_note)]) + """
    From x Thu Jan  1 00:00:00 2026
    From: news@weekly.example
    To: ann@harbor.example
    Date: 10 Mar 2026 10:00:00 +0000
    Subject: This week

    Rates fall.
    """
  report = """
    Disputes as of 2026-04-10 (UTC): 0 open, 0 settled, 1 lapsed
    Messages: 2 placed, 1 unplaced

    Invoice NW-2041: LAPSED, to be checked
      Invoiced by    north.example, going by the prefix NW-
      Disputed by    harbor.example
      Wrote last     north.example (invoicing), on 2026-03-09
      Window closes  2026-03-23, 10 business days after north.example last wrote, on 2026-03-09
      Check          #2 may settle this, but doesn't say so plainly
      #1  2026-03-02 10:00  disputing  objects  ann@harbor.example  Dispute: invoice NW-2041      <1@x>
      #2  2026-03-09 10:00  invoicing  -        raj@north.example   Re: Dispute: invoice NW-2041  <2@x>

    Unplaced messages
      #3  2026-03-10 10:00  news@weekly.example  This week  (no ID)
        its sender isn't a listed carrier

    """
  files = [("mail", mailbox.bytes), ("carriers", carrier_list.bytes)]
  scenarios.run(main.main, autostart: false, files: files, () => {
    expect run_command("{command} --ids") == CommandResult { stdout: report }
  })
}
