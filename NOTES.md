# Notes

## Rules that must always hold
1. I never lead on more points than my allowance, or on more money than my budget.
2. If my bid is overtaken on its way in, it's refused. I never lead at a price that I didn't shout.
3. I lead on all of my group, or on none of it.
4. Every accepted bid gives everyone the whole quiet time from its arrival to answer, on every stall.
   Then all the stalls close together, and only an accepted `REOFFER` changes anything after that.
5. Within a round, my allowance shrinks after a period in which I bid on too little, and at no other
   time. Only an accepted `REOFFER` raises it, or changes my budget.
6. Everyone sees the same bids and rounds in the same order, and a bid or a round that anyone saw
   survives a crash.
7. Nobody else can bid in my name, or see my budget. That includes the auctioneer.
8. A sale is final. No later round changes who bought a stall, or its price.
9. What I've bought in all rounds, with what I lead on now, never comes to more points or money than
   the hall file gave me.
10. In a round of singles, every stall that gets an accepted bid is sold.
11. Only a stall's leader can raise it, and a raise never lowers a price.
12. After my raise is accepted, I lead on that stall at exactly the price that I sent.
13. If my bid reaches the server 2 s before a deadline, it's judged before that deadline, however far
    behind I am on the news, unless it's waiting behind my own requests or replies.
14. No rival can hold up my bids, or keep a period from ending, by using more connections.
15. My own old connections never keep me out, and nobody can end one of mine without my token.

An accepted raise is an accepted bid, in these rules and the ones below. SPEC.md and README.md give
the rules that aren't here.

## Other rules
- A fallen group's other stalls don't go back to their earlier leaders or those leaders' prices, or three overlapping pairs could outbid each other at the same prices forever. Within a round, a group's fall is the only way that an ask comes down.
- A well-formed bid that breaks several rules gets the first reason of these: the phase, `no_groups`, an unknown stall, a fault with one stall in the hall file's order, the allowance and then the budget.
- A request arrives when its line has ended and its turn has come. It belongs to the round that's open then, even if it was sent during an earlier one. No deadline waits for a request that's waiting its turn, and that wait never starts the clocks again.
- Bids, the ends of periods and the close take effect in one order, so a bid that arrives just after a deadline still counts if it gets in ahead of the server's acting on that deadline. If the close and the end of a period are both due, the auction closes and no allowance shrinks.
- The clocks don't run while the server can't take bids. After a restart, a failed save or a delay of over 2 s, everyone gets a whole period and a whole quiet time again.
  - If a period or a quiet time is under 4 s, half of the shorter one takes the place of 2 s. A delay up to 0.1 s under the limit may count too. A shorter one isn't made up for, so it leaves that much less time to answer.
  - A deadline waits for any save that began before it, and isn't acted on while saves keep failing or being that slow. But if the first slow save is the one that ends a period or closes, it stands, since no bid was held up.
  - While saves fail, the server tries again each second, and the clocks start from the last one that failed.
- Setting the machine's date doesn't move the clocks.
- Anyone may watch. Two connections are kept for each person with a token, and four for clients that have yet to sign in. Watchers can have what's left, up to half of the server's, and the people share the rest equally, up to 32 each. One stranger can take all the watchers' connections. If there are none for watchers, the server logs it as it starts.
- Watchers get 500 replies a second between them, greetings included, and one who is waiting for a reply gets their news with it. Each person's sign-ins get 500 boards a second, and one that's replaced while it waits gets only `BYE replaced`.
- A replaced connection finishes the request that's being saved, and no others, even if they were waiting their turn. If it gets `BYE replaced`, it has had the reply to every request that was carried out.
- A client that's behind gets each reply after all the news up to the time that the reply is sent, so `OK` for a bid can follow the close. `BOARD` shows the board of that time too. A client that reads none of what's waiting for it for a minute is disconnected.
- A shutdown waits up to 4 s for a bidder or the auctioneer to read their replies, but not to read news.
- A token is all the rest of its `LOGIN` line, so it may hold spaces.
- The server closes a connection straight after `BYE`, so a client that's still sending may get a reset.
