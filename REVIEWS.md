# Reviews

## 2027-01-07, at daa3bdc
One bug, under load. I found no wrong leader, price, limit or result, and no crash lost an accepted bid.

### Bug: one bidder's raises hold up everyone's bids, and stop periods from ending
**Input.** The hall has 1,000 stalls, `S0` to `S999`, each with 1 point and an opening price of 1. The increment is 1, activity 75%, the period 10 s and the quiet time 600 s. Ann has an allowance of 1,000, Bob 1 and Cat 5, and Ann's and Bob's budgets are 10^12. 1,000 watchers connect, and only read.

1. After `OPEN`, Ann sends `BID S0=1 … S998=1`, and Bob sends `BID S999=1`. Cat never bids.
2. Ann uses 30 of her 32 connections. On the first she sends `RAISE S0=2` to `RAISE S0=1001` in one write, on the second the same for `S1`, and so on. She reads all that she's sent.
3. Bob keeps raising `S999`, one request at a time. The auctioneer reads as fast as the socket allows.

**The right answer.** Bob is answered in well under 2 s, three periods have ended after 35 s, and Cat's allowance is 0 (rule 5). The auctioneer gets every `SHOUT` (rule 6, and the ticket's "Everyone is sent a `SHOUT`"). All of that happens if Ann uses one connection. NOTES.md lets the clocks start again after a delay, and README.md lets a client that falls far behind miss news. But here one bidder causes both at will, and so decides whether the activity rule applies.

**What it did,** on 4 cores shared with the clients, in four runs out of four (two with 32-letter stall names):
- Bob's requests took about 5 s each, and up to 7 s. With Ann idle they take under 0.1 s.
- The clocks kept starting again. After 35 s it was still `period=1`, and Cat still had `allowance=5`.
- The auctioneer was sent boards in place of 5 to 44 of the 210 to 297 `SHOUT`s.

It takes a large group and a bidder who means to do it, but she can supply the watchers herself. With 7,000 watchers, a group of 100 was enough to stop the periods, and a group of 10 wasn't. With no watchers the periods ended on time, but the auctioneer still missed 27 of 4,239 `SHOUT`s, two of them Bob's.

### For the owner to decide
These follow the written rules, but could hurt a trader. I saw each one. The first two use the stalls in hall.json.

1. **Two bidders can get a stall for its opening price, though a rival would pay far more.** README.md only warns that they can leave it unsold, which a round of singles cures. It can't cure this, since the stall is sold. Ann has 5 points and 2,000, Bob 3 and 1,100, and Cat 1 and 1,100.
   - Cat bids `B1=100`. Ann bids `A1=300 B1=110`, and then sends `RAISE A1=1800`. Bob's `BID A1=1100` is `too_low`.
   - A period ends, and Bob, who only wants A1, loses his allowance.
   - Cat bids `B1=120`, so Ann's group falls and she owes nothing. She bids `A1=300`, and Bob's `BID A1=310` is `over_allowance`. The result is `SOLD A1 to=ann price=300`.

   It also works without `RAISE`, if Ann bids 1,800 at the start.
2. **A raise doesn't protect a stall that's in a group,** though protecting it is the ticket's purpose. Ann bids `A1=300 B1=100`, sends `RAISE A1=800` and steps away. Bob bids `B1=110` and then `A1=300`, and buys A1 for 300. This bears on the open question in NOTES.md.
3. **One leader can keep a round open alone,** for one increment each quiet time. Ten raises kept a round with a quiet time of 1 s open for 8 s. Only their budget limits it, and the auctioneer can't close a round.
4. **A late bid can land in the next round.** Ann began sending `BID A2=200` before `REOFFER A2=50`, and it was accepted just after, at 200.
5. **A data folder that has gone back in time is accepted.** I swapped the folder for a copy while the server ran. Three more raises got `OK`, and after a restart they were gone, with no warning. A journal that I cut short after a kill also started without its accepted bids, though that's logged. One that was cut by as much after a clean stop is refused.
6. **One stranger can take all the watchers' connections,** and the next watcher gets `BYE full`. Bidders still get in.

### What else I tried, on the built server
- The ticket's cases, odd prices and bytes, a line cut off by a disconnect, and a line split around news.
- 200 random auctions of up to three rounds, with groups, raises, singles, kills and names like `SINGLES` and `OK`, against a model of my own. Every reply, stall, limit and result matched.
- 300 races of a raise with the same raise and a rival's bid, and 30 kills or stops during a stream of raises.
- Writes that fail for longer than the quiet time, and freezes of 1.5 to 2.4 s across the close. No bid that was sent in time lost to the close.
- A journal that's empty, altered or missing, a linked data folder, a second server on it, and a changed hall file.
- Strangers who fill the server with silent connections or half a greeting. A bidder always got in.

I didn't try real power cuts, slow disks, or whether the time that a reply takes gives a budget away.

## 2027-01-07, second review, at 979b0f2
The code is the same as above, so I looked elsewhere: slow clients, dead connections and bad disks. I found one more bug.

### Bug: a bid that reaches the server in time is refused, if its bidder is behind on the news
**Input.** The hall has 1,000 stalls, `S0` to `S999`, each with 1 point and an opening price of 1. The increment is 1, activity 75%, the period 60 s and the quiet time 8 s. Ann has an allowance of 1,000 and Bob 1, and each has a budget of 1,000,000. Bob's client reads all the time, but only 16 KB a second, as on a poor mobile link.

1. After `OPEN`, Ann sends `BID S0=1 … S999=1`, and then `RAISE S0=2` to `RAISE S0=11` in one write. All are accepted within 0.1 s.
2. One second after the opening, Bob sends `BID S0=50000`.

**The right answer.** Bob's bid is accepted as bid 12, and he buys S0 for 50,000. It reached the server 7 s before the close, meets the ask and fits his limits. Rule 4 gives him the whole quiet time to answer, and README.md says that such a bid "is always accepted". It warns that a slow client may miss news, but not that its bids may be held up.

**What it did,** in four runs out of four: the auction closed at 8.1 s with `SOLD S0 to=ann price=11`, and Bob got `REFUSED closed` at 37.5 s. /proc/net/tcp showed his bid waiting on the server's own socket, 0.3 s after he sent it. The clocks didn't start again, and nothing was logged.

- The same happens if Bob reads at full speed, but pauses for the first 10 s.
- It can cost him his allowance instead. With a period of 10 s, a quiet time of 180 s and a pause of 12 s, the bid that he sent at 1 s got `REFUSED over_allowance`, and he had `allowance=0`.
- It needs no group. With a pause, 5,000 raises of a single stall did it, and took Ann 1.4 s. So did 100 raises of a group of 100. Here it took about 400 KB of unread news, which a rival can make at will.
- His bid is accepted at once if he keeps up with the news, or sends it on a new connection.

### For the owner to decide
1. **Two dead connections can lock a bidder out for a quarter of an hour.** With 1,000 bidders and README.md's 4,096 open files, each person has two connections. I made both of Ann's drop every packet, as when a phone loses its network twice, while Bob raised every 5 s. Her `LOGIN` got `BYE full` for 941 s. With hall.json's times that was seven periods, and she came back to `allowance=0`. With no news to send, it lasted 195 s. Neither she nor the auctioneer can end the old connections.
2. **After `UNSURE`, the board isn't the last word,** though README.md says to look at it. I made the disk fail both syncs and truncations. Ann's `BID A1=300` got `UNSURE`, and 3 s later her board showed A1 with no leader. After a kill or a clean stop, and a restart on a healthy disk, she led on A1 at 300. With only the syncs failing, the bid stayed gone.
3. **A rush at the end of a period can cost allowances.** 1,000 bidders each sent one bid, all at least 0.08 s before the end. In three runs of four, over 800 got `REFUSED over_allowance`, since their allowance had gone to 0. At 0.2 s or more before the end, all were accepted. NOTES.md doesn't make up for a delay this short, but README.md doesn't tell traders to leave a margin.

### What else I tried, on the built server
- Syncs that take 1.5 to 3 s, across the close, behind a rival's bid and during a stop. Syncs and writes that fail with an I/O error or a full disk. No bid was shown before it was saved, and none that got `OK` was lost.
- 6,000 bids on all 1,000 stalls in the largest hall, with 12 kills. Every group was whole, the data stayed under 2 MB, and each restart took under 0.1 s.
- Five handovers to a new process by `STET_TAKE_OVER`, during a stream of raises.
- Floods that change nothing: 3,000 watchers sending 64 KB bids, and a bidder with no allowance sending boards or refused groups on 32 connections. Bids took at most 0.4 s, logins worked and periods ended on time.
- Clients that close their sending side straight after their requests, odd numbers and repeated keys in the hall file, and repeated, empty or odd tokens.
- Bob's median reply times over 3,000 tries, with Ann's budget at 300 and at 10^12. I saw no difference beyond the noise.

I didn't try real power cuts or a real network. The slow reader, the lost packets and the disk faults were all made on one machine.
