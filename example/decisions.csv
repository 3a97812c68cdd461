message,decision,invoice,note
<d1@mail.example>,belongs,NW-2041,the call was about Lisbon
