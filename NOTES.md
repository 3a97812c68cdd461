# Notes

## Open questions for the owner
- **What if the invoicing carrier has never written?** The spec counts from its last message, and
  there is none. The window is then counted from the dispute's first message, so that a dispute that
  is simply ignored can lapse. The report says when it has done that.
- **Should the invoice itself start the clock?** The spec says "always", so it does. A dispute that
  is raised long after the invoice was mailed is therefore lapsed from its first day.
- **Is a lapse final?** The spec counts from the *last* message, so a late reply opens it again.

## Rules that must always hold
1. Every message is in exactly one dispute, or else is listed as unplaced with the reason.
2. A message that could belong to two disputes, or to none, is listed and never guessed.
3. The deadline is the invoicing carrier's last message plus exactly the window, in business days
   that skip weekends and declared holidays.
4. A dispute lapses only when the invoicing carrier has written nothing for longer than its window.
5. Nothing that the disputing side writes restarts the clock.
6. A dispute is only called settled if one side has said so, and nobody has objected since.
7. Each history is in the order that its messages were sent, whatever their order in the mailbox.
