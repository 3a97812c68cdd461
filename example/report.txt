Disputes as of 2026-04-10 (UTC): 1 open, 1 settled, 1 lapsed
Messages: 8 placed, 2 unplaced

Invoice NW-2041: LAPSED, to be checked
  Invoiced by    north.example, going by the prefix NW-
  Disputed by    harbor.example
  Wrote last     harbor.example (disputing), on 2026-03-24
  Window closes  2026-03-25, 10 business days after north.example last wrote, on 2026-03-11
  Check          #9 isn't in this history, but would restart the clock if it belongs here
  #1  2026-03-09 09:15  disputing  -  ann@harbor.example  Dispute: invoice NW-2041
  #2  2026-03-11 13:02  invoicing  -  raj@north.example   Re: Dispute: invoice NW-2041
  #6  2026-03-24 16:45  disputing  -  ann@harbor.example  Any news?

Invoice HB-0877: SETTLED
  Invoiced by    harbor.example, going by the prefix HB-
  Disputed by    south.example
  Wrote last     south.example (disputing), on 2026-03-17
  Window closes  2026-04-07, 15 business days after harbor.example last wrote, on 2026-03-13
  #3  2026-03-12 08:40  disputing  -        mei@south-billing.example  February rates
  #4  2026-03-13 11:05  invoicing  -        ann@harbor.example         Re: February rates
  #5  2026-03-17 07:30  disputing  settles  mei@south.example          Re: February rates

Invoice 55310: OPEN
  Invoiced by    south.example, going by message #7
  Disputed by    harbor.example
  Wrote last     south.example (invoicing), on 2026-03-27
  Window closes  2026-04-21, 15 business days after south.example last wrote, on 2026-03-27
  #7  2026-03-26 10:00  disputing  objects  ann@harbor.example  Invoice 55310
  #8  2026-03-27 09:20  invoicing  -        mei@south.example   Re: Invoice 55310

Unplaced messages
  #9  2026-03-30 11:10  raj@north.example  NW-2041 and NW-2077
    it names more than one invoice
  #10  2026-04-01 06:00  news@wholesale-weekly.example  This week in wholesale
    its sender isn't a listed carrier
