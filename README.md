# Many Lots Open Outcry
A TCP server that auctions all the stalls of a market hall at once. Traders shout bids on single stalls or on all-or-nothing groups, everyone sees the prices, the leaders and the clock, and all the stalls close together once the hall has been quiet for long enough. A trader who bids on too little loses some of their right to bid. Stalls that are left unsold can be offered again, in further rounds.

## Running it
Build it with `stet build`. Give the auctioneer and each bidder in [hall.json](hall.json) a token, and start it:

    export TOKENS=auctioneer:change-me-auctioneer,ann:change-me-for-ann,bob:change-me-for-bob
    tmp/main --listen 127.0.0.1:9000 --hall hall.json --data data

Make real tokens from 16 random bytes, as `openssl rand -hex 16` does. They're sent in the clear, so use a network that you trust, or a TLS tunnel. The auction is saved in the `--data` folder, which holds one auction with all of its rounds, so use a new folder for the next. A large hall needs a high limit on open files (`ulimit -Hn`), such as 4,096 for 1,000 bidders.

Connect with something like `nc 127.0.0.1 9000`. The auctioneer sends `LOGIN change-me-auctioneer` and then `OPEN`. Here is Ann's side after that, with `>` marking what she sends:

    > LOGIN change-me-for-ann
    BOARD stalls=4 increment=10 activity_percent=75 period_seconds=120 quiet_seconds=180
    STALL A1 points=3 ask=300
    STALL A2 points=2 ask=200
    STALL A3 points=2 ask=200
    STALL B1 points=1 ask=100
    YOU ann points=0 allowance=5 money=0 budget=900 activity=0 needed=4
    CLOCK open period=1 period_ms=115000 close_ms=175000
    OK
    > BID A1=300 A2=250
    SHOUT 1 ann A1=300 A2=250
    STALL A1 points=3 ask=310 leader=ann price=300 bid=1
    STALL A2 points=2 ask=260 leader=ann price=250 bid=1
    YOU ann points=5 allowance=5 money=550 budget=900 activity=5 needed=4
    CLOCK open period=1 period_ms=110000 close_ms=180000
    OK bid=1
    > BID B1=100
    REFUSED over_allowance
    > RAISE A1=400
    SHOUT 2 ann A1=400
    STALL A1 points=3 ask=410 leader=ann price=400 bid=2
    STALL A2 points=2 ask=260 leader=ann price=250 bid=2
    YOU ann points=5 allowance=5 money=650 budget=900 activity=5 needed=4
    CLOCK open period=1 period_ms=100000 close_ms=180000
    OK bid=2

## The auction
The hall file lists up to 1,000 stalls and 1,000 bidders. Money is in whole units, up to 10^12.

- **Bids.** A bid has to meet each stall's *ask* when it arrives. That's the opening price at first, and then the leader's price plus `increment`. The leaders at the close pay what they bid.
- **Groups.** A bid on several stalls is accepted or refused whole. If one of them is outbid, the bidder loses them all, and the others go back to asking what they did before that bid.
- **Raises.** A leader can put their own price up with `RAISE`, on one stall at a time. The price is the whole new price, and has to meet the ask. It takes the old one's place in their budget, and takes no more points. An accepted raise is an accepted bid, with the next number. If the stall is in a group, all of the group takes that number and stays a group. So a raise doesn't protect that stall: it's still lost if another in its group is outbid.
- **Limits.** What a bidder leads on has to fit both their `allowance` of points and their `budget`.
- **Activity.** A bidder's *activity* is the most points that they led on at one time in a period of `period_seconds`. If it's under `activity_percent` of their allowance, the allowance shrinks to the most that it's enough for. At 75%, using 3 points of 5 leaves 4, and using none leaves none.
- **The close.** Everything closes `quiet_seconds` after the last accepted bid, or after the opening if there's none.

### Further rounds
After a close, the auctioneer can send `REOFFER` to open another round on all the unsold stalls. `REOFFER A3=150` has A3 ask 150, and any stall with no price in the request asks its opening price again. `REOFFER SINGLES A3=150` also refuses groups, for that round only. All the rules above hold within each round, and a sale is final.

Each bidder starts the round with the hall file's allowance and budget, less all that they've bought. So a trader who sat out, and lost their allowance, can come back for what's left.

An auction that was saved before there were rounds is in round 1, and can be reoffered. Keep a copy of its folder if you may go back, since the earlier build may refuse what this one saves.

### A warning for the auctioneer
**Two bidders who work together can buy a stall cheaply, though a rival would pay far more, and no later round can undo that.** One bids on it in a group with a cheap stall, at a price that the rival can't meet. A period ends, and the rival, who has nothing else to bid on, loses their allowance. The other then outbids the group on the cheap stall, so the first owes nothing, and can buy the stall at its opening price. A stall that a rival would pay 1,100 for can go for 300 this way. The server can't tell this from honest bidding, and doesn't stop it.

They can also leave a stall unsold, by topping a rival's bid with a group that they then break. A round of singles can sell that stall, since every stall that gets an accepted bid in it is sold. It does nothing for a stall that they've already bought.

NOTES.md has the finer points.

## The protocol
Each message is one line of words. A client begins with `WATCH` or `LOGIN token`, and is sent the board and `OK`. If that person already has all their connections, the one that signed in earliest is closed, after `BYE replaced` if that can be sent. Their leads stand. A client can then send:

| Request | Who | Reply |
|-|-|-|
| `BID stall=price …` | a bidder | `OK bid=N`, once it's on disk |
| `RAISE stall=price` | the bidder who leads on that stall | `OK bid=N`, once it's on disk |
| `OPEN` | the auctioneer | `OK` |
| `REOFFER [SINGLES] [stall=price …]` | the auctioneer, after a close | `OK`, once it's on disk |
| `BOARD` | anyone | any bids that it hasn't heard, the board again, and `OK` |

Each request gets one reply, in order: `OK`, `REFUSED reason` or `UNSURE`. A refused request changes nothing, except that the clocks start again after `unavailable`.

After `UNSURE`, a bid, a raise or a new round may or may not have been saved. **The board only settles that once a later bid has been accepted, or the server has restarted.** Until then the request may yet stand, even if the board doesn't show it. A request whose reply was lost with its connection may have been saved too, or may still be waiting behind its sender's earlier ones.

A request takes effect when it arrives, however much news its sender has yet to read. Only a connection with 100 or more replies unread may have to wait until it reads some. A person's requests are carried out one at a time, whichever of their connections they come on, so one may also wait behind their own. **Leave 2 s before a deadline,** since a last-moment rush can miss it.

| Reason | Meaning |
|-|-|
| `too_low STALL ask=N` | The price is under the ask, perhaps because another bid got in first |
| `over_allowance`, `over_budget` | The bidder would lead on too much |
| `already_leading STALL`, `unknown_stall STALL`, `sold STALL` | The request can't include that stall |
| `not_leading STALL` | It's a raise, and the bidder doesn't lead on that stall, perhaps because they've just been outbid |
| `no_groups` | It's a bid on several stalls, in a round of singles |
| `all_sold` | There's nothing left to reoffer |
| `not_open`, `already_open`, `closed` | It's the wrong time |
| `not_bidder`, `not_auctioneer` | It's the wrong person |
| `syntax` | It isn't a request, a price is out of range, a stall is named twice, or a raise doesn't have just one price |
| `unavailable` | The server couldn't save it |

News can arrive at any time, and comes ahead of any reply that depends on it:

| Line | Meaning |
|-|-|
| `BOARD stalls=N …` | The terms. A `STALL` line follows for every stall. From round 2 it ends with `round=N`, and `groups=yes` or `groups=no`. Everyone gets it as a further round opens. A client that falls far behind gets it in place of the news that it missed |
| `SHOUT N bidder stall=price …` | An accepted bid or raise. A `STALL` line follows for each stall that it changed |
| `STALL name points= ask=` | If it has a leader, `leader= price= bid=` follow. A group's stalls have the same `bid` |
| `STALL name points= sold_to= price=` | A stall that was sold in an earlier round |
| `YOU name points= allowance= money= budget= activity= needed=` | For that bidder alone: what they lead on and their limits in this round, and the activity that they have and need in this period |
| `SOLD stall to= price=`, `UNSOLD stall` | The results at a close, for every stall, including earlier sales |
| `CLOCK waiting`, `CLOCK open period= period_ms= close_ms=`, `CLOCK closed` | Ends each batch of news, with the time that's left. Count down from it |
| `BYE reason` | The server is closing the connection: `syntax`, `bad_token`, `try_later`, `too_long`, `idle`, `full`, `replaced` or `stopping` |

## What's proved
**The auction** (src/auction.stet, raises.stet and rounds.stet, the only code that can edit an auction's fields):
- A new auction has just the terms, stalls, points, opening prices, allowances and budgets that were read from the hall file.
- Nobody ever leads on more points than their allowance, or more money than their budget. That's also checked on every save and load.
- A `BID` is accepted only while the auction is open, and only if it meets every ask. It can't name a stall that's been sold or that its bidder leads on, or be a group in a round of singles. A bid that keeps to all that, and fits its bidder's limits, is always accepted. It then leads at exactly its prices.
- A `RAISE` is accepted just when the auction is open, its bidder leads on that stall, and the price meets the ask and fits their budget in place of the old one. They then lead at exactly that price, under the next bid number, on the same points.
- A raise changes no leader and no other stall's price, and lowers none. It doesn't split a group or join two, and doesn't change what a stall asks if its group falls.
- A request that these rules refuse changes nothing. The reason is true, and the ask in `too_low` is that stall's own.
- A group's stalls are kept or lost together, and a lead is lost only when a stall of its bid is outbid. The others then ask what they did just before the group's bid.
- Within a round, nothing but a bid or a raise on a stall can put its ask up, and nobody leads on it for less than it first asked.
- An accepted bid or raise leaves a whole quiet time, counted from its arrival and not from when others hear of it. An outage that's been noticed leaves a whole quiet time and a whole period.
- The auction closes the first time that it's told that the quiet time has run out, and never sooner. Only a reoffer changes anything afterward.
- Within a round, a budget never changes and an allowance never grows. It shrinks only when a period ends, and exactly as described above.
- A reoffer is accepted just when the auction is closed, a stall is unsold, and it prices only unsold stalls. The new round has the asks and limits described above, no activity, and both clocks whole.
- Whoever leads at a close has bought that stall at their price, and no later round changes that.
- What a bidder has bought, with what they lead on, never comes to more points or money than the hall file gave them. That a reoffer is given the auction's own hall file is checked on every call, by its hash.
- In a round of singles, a stall that gets an accepted bid has a leader from then on, and so is sold.

**Every save** (src/state_rules.stet, `State.bid`, `State.raise` and `State.reoffer`). The store also checks these on each save, apart from the prices in a `SHOUT` and which stalls get a line.
- An opened auction is never dropped or replaced: its terms, stalls and bidders stay, and its bid numbers never go back. Within a round its budgets stay, no allowance grows, and its clocks never go back.
- Only the next round can follow a close. It records that close's sales and takes their prices off the buyers' budgets, and nothing else makes or changes a sale.
- Each accepted bid or raise adds one `SHOUT` to the *feed*, which is the news that all clients share. It has that bid's number, bidder and prices, and is followed by a `STALL` line for each stall that changed.
- Each further round adds its announcement to the feed once, and nothing else adds a line. That the announcement holds the last round's results and the new board is only tested.

**Budgets are private** (src/privacy.stet). The board, news, results and replies that a watcher, the auctioneer or a bidder is sent are the same whatever anyone else's budget is, refusals included. The exception is that an accepted bid or raise shows that its bidder could afford it.
- That's proved for each step: setting up, opening, a bid, a raise, a reoffer, a deadline, an outage and catching a client up.
- It doesn't cover how long a reply takes, or talk.stet and the rest of commands.stet, which pass those lines on. Tests cover that code, by playing the same auction on the whole server with two different budgets, across restarts too.

**Clients.**
- A client signs in as the owner of their token. They can bid or raise only in that name, and only the auctioneer can open or reoffer. Checking the token, keeping track of who is on each connection, and passing on the request and prices that they sent are only tested.
- Only the timekeeper ends a period, closes the auction or starts the clocks again. That it does so on time is only tested.
- A client's news carries on from its place in the feed, even if it asks for the board. That doesn't mean that it hears every bid: the feed keeps only its last 4,096 lines, and a client that's further behind gets the board instead. Reading the feed, skipping the repeat of a close that the client has already heard, and writing to the connection are only tested.
- The connections that watchers and each person may have all fit in the server at once, if it has room for two for each person. If it has more, some is left over for signing in. Connections that haven't sent `WATCH` or `LOGIN` yet aren't counted, and are left to the server library. Finding how much room there is, giving a connection back, and that clients who were turned away hold none, are only tested.
- A person who has signed in is always given a *seat*, which is their right to that connection. If they had all of theirs, just their earliest is taken away. Nobody's coming or going takes away anyone else's, and no watcher is replaced. That a connection is closed when it loses its seat, and not before, is only tested.
- No line from a client can make the parser panic.

The proofs take the store's word for how its tables work, and don't cover a data folder that's been damaged or replaced. Apart from the parser's, they're about calls that don't panic.

**The rest is only tested.** That includes:
- **What clients are told.** Only a `SHOUT` is proved to show the right names and numbers. The leaders, prices, limits, times and winners in every other line are only tested, and so is the order in which clients get the lines.
- **Slow readers.** That a request takes effect while its sender is behind on the news, and that its reply keeps its place.
- **Many connections.** That a person's requests take turns, so that using many connections holds up others no more than using one.
- **Saving.** A request that the rules accept can still fail to save. It's only tested that `OK` means that it was saved, that `REFUSED unavailable` means that it wasn't, that a later bid or a restart settles `UNSURE`, and that bids, raises, rounds, allowances and activity survive a crash.
- Parsing the hall file and requests, keeping time, noticing outages, pacing watchers, and opening data from before there were rounds.

The tests compare random auctions with a plain model, and run the whole server through simulated races, crashes, disk faults, and freezes and slow saves on either side of 2 s. They also run the largest hall on the real build. There a bid takes about 2 ms to save and 30 ms more to show to 1,000 clients, 1,000 bids at once take about 3 s, and a reoffer takes about 0.15 s. A raise takes about as long as the bid that it raises. The scripts in slow/ are run by hand. flood.py times bids while 7,000 watchers keep asking for that board, and many_connections.py while a rival keeps raising a group of 999 on 30 connections. With 1,000 watchers, a bid then takes up to about 0.4 s.

## The code
- **auction.stet** has the rules and their claims, with those for raises in **raises.stet** and for further rounds in **rounds.stet**, and **hall.stet** the hall file.
- **state.stet** is what's stored, along with the public lines in **feed.stet**, and **state_rules.stet** has the rules for every save. A running server changes it through **changes.stet**, for a request (**commands.stet**) or a deadline (**timekeeper.stet**, **hall_clock.stet**).
- **talk.stet** handles a connection. It admits the client (**callers.stet**, **seats.stet**), has its requests take turns (**turns.stet**), parses its lines (**requests.stet**) and keeps it up to date (**mirror.stet**, **lines.stet**). A bidder's or the auctioneer's connection has one task to read and one to write, with **outbox.stet** between them.
- **privacy.stet** is only a proof, and never runs.
- **before_rounds/** has two auctions that the last build without rounds saved, for the tests.
