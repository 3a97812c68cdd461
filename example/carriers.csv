domain,window,invoice_prefix
harbor.example,own,HB-
north.example,10,NW-
south.example south-billing.example,15,
