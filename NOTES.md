# Notes

## Rules that must always hold
1. I never lead on more points than my allowance, or on more money than my budget.
2. If my bid is overtaken on its way in, it's refused. I never lead at a price that I didn't shout.
3. I lead on all of my group, or on none of it.
4. Every accepted bid gives everyone the whole quiet time from its arrival to answer, on every stall.
   Then all the stalls close together, and only an accepted `REOFFER` changes anything after that.
5. Within a round, my allowance shrinks after a period in which I bid on too little, and at no other
   time. Only an accepted `REOFFER` raises it, or changes my budget.
6. Everyone sees the same bids and rounds in the same order, and a bid or a round that anyone saw
   survives a crash.
7. Nobody else can bid in my name, or see my budget. That includes the auctioneer.
8. A sale is final. No later round changes who bought a stall, or its price.
9. What I've bought in all rounds, with what I lead on now, never comes to more points or money than
   the hall file gave me.
10. In a round of singles, every stall that gets an accepted bid is sold.
11. Only a stall's leader can raise it, and a raise never lowers a price.
12. After my raise is accepted, I lead on that stall at exactly the price that I sent.
13. If my bid reaches the server 2 s before a deadline, it's judged before that deadline, however far
    behind I am on the news, unless it's waiting behind my own requests or replies.
14. No rival can hold up my bids, or keep a period from ending, by using more connections.
15. My own old connections never keep me out, and nobody can end one of mine without my token.

An accepted raise is an accepted bid, in these rules and the ones below.

## Other rules
- A group is all-or-nothing to the end of its round. If one of its stalls is outbid, the whole group falls, so nobody has to pay for half of a pair.
- A fallen group's other stalls have no leader, and ask what they asked just before the group's bid, however they've been raised since. Within a round, that's the only way that a price comes down. Earlier leaders aren't brought back, and nor are their prices, or three overlapping pairs could outbid each other at the same prices forever.
- Activity is the most points that the bidder led on at one time in the period, counting leads that they carried into it. So hopping between small stalls doesn't keep a large allowance.
- The clocks don't run while the server can't take bids. After a restart, a failed save or a delay of over 2 s, everyone gets a whole period and a whole quiet time again. A shorter delay isn't made up for, so a bid that takes 1.9 s to save leaves that much less time to answer it.
- Anyone may watch. Watchers can't take a bidder's connection or turn, but one stranger can take all the watchers' own.
- After any close that leaves a stall unsold, the auctioneer can open another round on all the unsold stalls. Each asks the price in that `REOFFER`, or else its opening price in the hall file, and isn't sold for less in that round. An earlier `REOFFER`'s prices and `SINGLES` don't carry over.
- A new round gives each bidder the hall file's allowance and budget, less all that they've bought, and no activity. It starts at period 1 with both clocks whole, and bid numbers carry on.
- A bid can't name a stall that was sold in an earlier round, even if it's from the buyer.
- A bid belongs to the round that's open when it arrives, even if it was sent during an earlier one.
- As a round opens, every client is sent its board, after the earlier rounds' bids and results and ahead of its own bids. A client that falls far behind gets just the latest board, which shows every earlier sale.
- An auction that was saved before there were rounds is in round 1.
- A `BID` can't include a stall that its bidder already leads on, so a bid can't be taken back by regrouping it, and sending it twice can't raise it.
- A `RAISE` names one stall that its bidder leads on when it arrives, and has to meet that stall's ask, so sending it twice can't raise it twice. Its price takes the old one's place in the budget, and it takes no more points. It works in every round.
- Raising a stall of a group gives the whole group the raise's number, so each of its stalls gets a `STALL` line. The `SHOUT` names only the raised stall. The group still falls together.
- A bid that another got ahead of is still accepted if it meets the new ask, at its own price.
- An accepted bid is public, so everyone can tell that its bidder's budget covers what they lead on. Nothing else about a budget shows.
- A refused bid doesn't count as activity, and doesn't extend the clock.
- Bids, the ends of periods and the close take effect in one order. A bid that arrives just after a deadline still counts if it gets in ahead of the server's acting on that deadline.
- If the close and the end of a period are both due, the auction closes and no allowance shrinks.
- A deadline waits for any save that began before it. If that one fails or takes over 2 s, the clocks start again instead.
- Once a save has failed or taken over 2 s, no period ends and the auction doesn't close for as long as every save does. If the first slow save is the one that ends a period or closes, it stands, since no bid was held up.
- A delay of over 2 s always starts the clocks again. One of 1.9 to 2 s may too, since the server only looks at the time every 0.1 s.
- If a period or a quiet time is under 4 s, half of the shorter one takes the place of 2 s in all of these rules.
- While saves fail, the server tries again each second, and the clocks start from the last one that failed.
- Setting the machine's date doesn't move the clocks.
- The hall file can be changed until the auction opens. After that, the server won't start with a different one. Tokens can be changed at any restart.
- The server won't start without a token for `auctioneer`, with a token for a name that isn't a bidder, or with a bidder named `auctioneer`. A bidder with no token just can't bid.
- Names have 1 to 32 letters, digits, dashes or underscores. Case matters, in names and in requests.
- A stall has up to a million points, an allowance up to a billion, and a period or a quiet time lasts from a second to a week.
- A bidder's leads stand when they disconnect.
- Two connections are kept for each person with a token, and four for clients that have yet to sign in. Watchers can have what's left, up to half of the server's, and the people share the rest equally, up to 32 each. If that leaves watchers none, the server logs it as it starts.
- A replaced connection finishes the request that's being saved, and no others, even if they were waiting their turn. If it gets `BYE replaced`, it has had the reply to every request that was carried out.
- A person's sign-ins get 500 boards a second. One that's replaced while it waits for its board gets only `BYE replaced`.
- Watchers get 500 replies a second between them, greetings included. A watcher who is waiting for a reply gets their news with it.
- A person's connections take turns, a request each. A request that waits for its turn arrives, in these rules, when its turn comes, so no deadline waits for it and its wait never starts the clocks again.
- A client that's behind gets each reply after all the news up to the time that the reply is sent, so `OK` for a bid can follow the close. `BOARD` shows the board of that time too.
- A client that reads none of what's waiting for it for a minute is disconnected.
- A shutdown waits up to 4 s for a bidder or the auctioneer to read their replies, but not to read news.
- A token is all the rest of its `LOGIN` line, so it may hold spaces.
- The server closes a connection straight after `BYE`, so a client that's still sending may get a reset.
