From ann@harbor.example Mon Mar  9 09:15:00 2026
From: ann@harbor.example
To: billing@north.example
Date: Mon, 9 Mar 2026 09:15:00 +0000
Message-ID: <a1@mail.example>
Subject: Dispute: invoice NW-2041

You billed 41,200 minutes to Lisbon. Our records show 38,950.

From raj@north.example Wed Mar 11 14:02:00 2026
From: raj@north.example
To: ann@harbor.example
Date: Wed, 11 Mar 2026 14:02:00 +0100
Message-ID: <a2@mail.example>
In-Reply-To: <a1@mail.example>
Subject: Re: Dispute: invoice NW-2041

We are pulling the call records.

From mei@south-billing.example Thu Mar 12 08:40:00 2026
From: mei@south-billing.example
To: ann@harbor.example
Date: Thu, 12 Mar 2026 08:40:00 +0000
Message-ID: <b1@mail.example>
Subject: February rates

The mobile rate on your last bill is wrong.

From ann@harbor.example Fri Mar 13 11:05:00 2026
From: ann@harbor.example
To: mei@south.example
Date: Fri, 13 Mar 2026 11:05:00 +0000
Message-ID: <b2@mail.example>
In-Reply-To: <b1@mail.example>
Subject: Re: February rates

You're right about HB-0877. A credit note is on its way.

From mei@south.example Tue Mar 17 07:30:00 2026
From: mei@south.example
To: ann@harbor.example
Date: Tue, 17 Mar 2026 07:30:00 +0000
Message-ID: <b3@mail.example>
In-Reply-To: <b2@mail.example>
Subject: Re: February rates

Received, thank you. This dispute is settled.

From ann@harbor.example Tue Mar 24 16:45:00 2026
From: ann@harbor.example
To: raj@north.example
Date: Tue, 24 Mar 2026 16:45:00 +0000
Message-ID: <a3@mail.example>
In-Reply-To: <a2@mail.example>
Subject: Any news?

We haven't heard from you.

> We are pulling the call records.

From ann@harbor.example Thu Mar 26 10:00:00 2026
From: ann@harbor.example
To: mei@south.example
Date: Thu, 26 Mar 2026 10:00:00 +0000
Message-ID: <c1@mail.example>
Subject: Invoice 55310

We dispute the surcharge on line 4.

From mei@south.example Fri Mar 27 09:20:00 2026
From: mei@south.example
To: ann@harbor.example
Date: Fri, 27 Mar 2026 09:20:00 +0000
Message-ID: <c2@mail.example>
In-Reply-To: <c1@mail.example>
Subject: Re: Invoice 55310

Our pricing team is looking at it.

From raj@north.example Mon Mar 30 13:10:00 2026
From: raj@north.example
To: ann@harbor.example
Date: Mon, 30 Mar 2026 13:10:00 +0200
Message-ID: <d1@mail.example>
Subject: NW-2041 and NW-2077

Can we go over both on a call?

From news@wholesale-weekly.example Wed Apr  1 06:00:00 2026
From: news@wholesale-weekly.example
To: ann@harbor.example
Date: Wed, 1 Apr 2026 06:00:00 +0000
Message-ID: <e1@mail.example>
Subject: This week in wholesale

Termination rates fall again.

