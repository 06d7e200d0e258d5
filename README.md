# Many Lots Open Outcry
This is a TCP server that auctions all the stalls of a market hall at once, so that traders who want neighboring spots can switch as the prices climb. They bid on single stalls or on all-or-nothing groups, and everyone sees the prices, the leaders and the clock. All the stalls close together once the hall has been quiet for long enough. A trader who bids on too little loses some of their right to bid, and stalls that are left unsold can be offered again.

## A first auction
This example sells the four stalls in [hall.json](hall.json), and takes a little over three minutes. From the project's folder, build the server, give each person a token, and start it:

    stet build
    export TOKENS=auctioneer:change-me-auctioneer,ann:change-me-for-ann,bob:change-me-for-bob
    tmp/main --listen 127.0.0.1:9000 --hall hall.json --data data

It prints two [warnings](#the-warnings-at-the-first-start), which you can ignore for now, and then `listening on 127.0.0.1:9000`. Paste all of this into bash, in a second terminal. It connects as the three people, sends their requests a second apart, and then prints all that Ann is sent:

    exec 3<> /dev/tcp/127.0.0.1/9000 4<> /dev/tcp/127.0.0.1/9000 5<> /dev/tcp/127.0.0.1/9000
    auctioneer() { echo "$1" >&3; sleep 1; }
    ann() { echo "$1" >&4; sleep 1; }
    bob() { echo "$1" >&5; sleep 1; }

    auctioneer 'LOGIN change-me-auctioneer'
    auctioneer 'OPEN'
    ann 'LOGIN change-me-for-ann'
    bob 'LOGIN change-me-for-bob'
    ann 'BID A1=300 A2=250'
    ann 'BID B1=100'
    bob 'BID A1=310'
    ann 'BID A2=200'
    ann 'RAISE A2=260'
    sed '/^CLOCK closed/q' <&4

Ann is sent the board first. Her bid on a group is accepted, and her next one is refused because the group takes all five of her points. Bob then outbids her on A1, so her whole group falls, and she bids on A2 alone and raises it. The output pauses there until the first period ends, two minutes after the opening, and the results follow three minutes after her raise.

    BOARD stalls=4 increment=10 activity_percent=75 period_seconds=120 quiet_seconds=180
    STALL A1 points=3 ask=300
    STALL A2 points=2 ask=200
    STALL A3 points=2 ask=200
    STALL B1 points=1 ask=100
    YOU ann points=0 allowance=5 money=0 budget=900 activity=0 needed=4
    CLOCK open period=1 period_ms=118998 close_ms=178998
    OK
    SHOUT 1 ann A1=300 A2=250
    STALL A1 points=3 ask=310 leader=ann price=300 bid=1
    STALL A2 points=2 ask=260 leader=ann price=250 bid=1
    YOU ann points=5 allowance=5 money=550 budget=900 activity=5 needed=4
    CLOCK open period=1 period_ms=116993 close_ms=179998
    OK bid=1
    REFUSED over_allowance
    SHOUT 2 bob A1=310
    STALL A1 points=3 ask=320 leader=bob price=310 bid=2
    STALL A2 points=2 ask=200
    YOU ann points=0 allowance=5 money=0 budget=900 activity=5 needed=4
    CLOCK open period=1 period_ms=114989 close_ms=179999
    SHOUT 3 ann A2=200
    STALL A2 points=2 ask=210 leader=ann price=200 bid=3
    YOU ann points=2 allowance=5 money=200 budget=900 activity=5 needed=4
    CLOCK open period=1 period_ms=113987 close_ms=179998
    OK bid=3
    SHOUT 4 ann A2=260
    STALL A2 points=2 ask=270 leader=ann price=260 bid=4
    YOU ann points=2 allowance=5 money=260 budget=900 activity=5 needed=4
    CLOCK open period=1 period_ms=112985 close_ms=179998
    OK bid=4
    YOU ann points=2 allowance=5 money=260 budget=900 activity=2 needed=4
    CLOCK open period=2 period_ms=119998 close_ms=67011
    SOLD A1 to=bob price=310
    SOLD A2 to=ann price=260
    UNSOLD A3
    UNSOLD B1
    CLOCK closed

Only the numbers after `period_ms=` and `close_ms=` will vary, since they count down the time that's left. Stop the server with Ctrl-C, and delete the `data` folder before you run the example again. To type requests yourself, connect with something like `nc 127.0.0.1 9000`.

## Running your own
### The hall file
The hall file is JSON, laid out like [hall.json](hall.json), and every field is required. It lists 1 to 1,000 stalls and 1 to 1,000 bidders. All its numbers are whole.

| Field | What it is | Range |
|-|-|-|
| `terms.increment` | The least by which a bid has to beat the leader | 1 to 10^12 |
| `terms.activity_percent` | How much of an allowance has to be used in each period to keep it | 1 to 100 |
| `terms.period_seconds` | How long each period lasts | 1 to 604,800, which is a week |
| `terms.quiet_seconds` | How long without a bid it takes to close the auction | 1 to 604,800 |
| `stalls[].name` | What bids call the stall | 1 to 32 letters, digits, dashes or underscores |
| `stalls[].points` | How much of an allowance it takes to lead on it | 1 to 1,000,000 |
| `stalls[].opening_price` | The least that it sells for, unless it's reoffered for less | 1 to 10^12 |
| `bidders[].name` | What everyone sees the bidder called | The same as a stall's, but not `auctioneer` |
| `bidders[].allowance` | The most points that they may lead on or buy | 0 to 10^9 |
| `bidders[].budget` | The most money that they may lead on or spend, which only they are shown | 0 to 10^12 |

No two stalls can have the same name, and nor can two bidders. You can change the file and restart until the auction opens. After that, the server won't start with a different one.

### Tokens and data
`TOKENS` needs a token for `auctioneer`, and every other name in it has to be one of the hall's bidders. A bidder with no token can't sign in, and tokens can be changed at any restart. Make real ones from 16 random bytes, as `openssl rand -hex 16` does. They're sent in the clear, so use a network that you trust, or a TLS tunnel.

The `--data` folder holds one auction with all of its rounds, so use a new folder for the next. If the server stops, start it on the same folder, and the auction carries on. Only one server can use a folder at a time. A large hall needs a high limit on open files (`ulimit -Hn`), such as 4,096 for 1,000 bidders.

An auction that was saved before there were rounds is in round 1, and can be reoffered. Keep a copy of its folder if you may go back, since the earlier build may refuse what this one saves.

### The warnings at the first start
- **"The data folder has no store"** means that there's no saved auction in that folder, so the server is making a new one, as the `journal:` line also says. That's right the first time. At a restart, it means that you gave the wrong folder or that the auction has been lost. Set `DATA_THERE=1` after the first start, and the server will refuse to start without its data.
- **"The server doesn't know of any backup"** means that the auction is saved only on this machine's disk, so it would survive a crash but not the loss of that disk. This comes at every start. `stet deploy backup` writes a tool that copies a running server's data, and `BACKUP_SENT` names the folder where that tool leaves its receipts. If you can do without a backup, set `BACKUP_SENT=none`. The server can't tell an old copy of its folder from the real one, so restoring one loses the bids since.

## The auction
- **Bids.** A bid has to meet each stall's *ask* when it arrives, whether or not another got in first. The ask is the opening price at first, and then the leader's price plus `increment`. A bid can't name a stall that its bidder already leads on. The leaders at the close pay what they bid.
- **Groups.** A bid on several stalls is accepted or refused whole. If one of them is outbid, the bidder loses them all. The others then have no leader, and go back to asking what they did before that bid, even if they've been raised since.
- **Raises.** A leader can put their own price up with `RAISE`, on one stall at a time. The price is the whole new price, and has to meet the ask. It takes the old one's place in their budget, and takes no more points. An accepted raise is an accepted bid, with the next number. If the stall is in a group, all of the group takes that number and stays a group. So a raise doesn't protect that stall: it's still lost if another in its group is outbid.
- **Limits.** What a bidder leads on has to fit both their `allowance` of points and their `budget`.
- **Activity.** A bidder's *activity* is the most points that they led on at one time in a period, counting leads that they carried into it. If it's under `activity_percent` of their allowance when the period ends, the allowance shrinks to the most that it's enough for. At 75%, using 3 points of 5 leaves 4, and using none leaves none.
- **The close.** Everything closes `quiet_seconds` after the last accepted bid, or after the opening if there's none.

### Further rounds
After a close, the auctioneer can send `REOFFER` to open another round on all the unsold stalls. `REOFFER A3=150` has A3 ask 150, and any stall with no price in that request asks its opening price again. `REOFFER SINGLES A3=150` also refuses groups, for that round only. All the rules above hold within each round. A sale is final, so nobody can bid on that stall again.

A round starts at period 1 with both clocks whole, and bid numbers carry on. Each bidder starts it with no activity, and with the hall file's allowance and budget less all that they've bought. So a trader who sat out, and lost their allowance, can come back for what's left.

### A warning for the auctioneer
**Two bidders who work together can buy a stall cheaply, though a rival would pay far more, and no later round can undo that.** One bids on it in a group with a cheap stall, at a price that the rival can't meet. A period ends, and the rival, who has nothing else to bid on, loses their allowance. The other then outbids the group on the cheap stall, so the first owes nothing, and can buy the stall at its opening price. A stall that a rival would pay 1,100 for can go for 300 this way. The server can't tell this from honest bidding, and doesn't stop it.

They can also leave a stall unsold, by topping a rival's bid with a group that they then break. A round of singles can sell that stall, since every stall that gets an accepted bid in it is sold. It does nothing for a stall that they've already bought.

[NOTES.md](NOTES.md) has the finer points, such as what a delay or a failed save does to the clocks.

## The protocol
Each message is one line of words, and case matters. A client begins with `WATCH` or `LOGIN token`, and is sent the board and `OK`. If that person already has all their connections, the one that signed in earliest is closed, after `BYE replaced` if that can be sent. A bidder's leads stand, however their connection ends. A client can then send:

| Request | Who | Reply |
|-|-|-|
| `BID stall=price …` | a bidder | `OK bid=N`, once it's on disk |
| `RAISE stall=price` | the bidder who leads on that stall | `OK bid=N`, once it's on disk |
| `OPEN` | the auctioneer | `OK` |
| `REOFFER [SINGLES] [stall=price …]` | the auctioneer, after a close | `OK`, once it's on disk |
| `BOARD` | anyone | any bids that it hasn't heard, the board again, and `OK` |

Each request gets one reply, in order: `OK`, `REFUSED reason` or `UNSURE`. A refused request changes nothing, except that the clocks start again after `unavailable`.

After `UNSURE`, a bid, a raise or a new round may or may not have been saved. **The board only settles that once a later bid has been accepted, or the server has restarted.** Until then the request may yet stand, even if the board doesn't show it. A request whose reply was lost with its connection may have been saved too, or may still be waiting behind its sender's earlier ones.

A request takes effect when it arrives, however much news its sender has yet to read. Only a connection with 100 or more replies unread may have to wait until it reads some. A person's requests are carried out one at a time, whichever of their connections they come on, so one may also wait behind their own. **Leave 2 s before a deadline,** since a last-moment rush can miss it.

| Reason | Meaning |
|-|-|
| `too_low STALL ask=N` | The price is under the ask, perhaps because another bid got in first |
| `over_allowance`, `over_budget` | The bidder would lead on too much |
| `already_leading STALL`, `unknown_stall STALL`, `sold STALL` | The request names a stall that its bidder already leads on, that the hall doesn't have, or that's been sold |
| `not_leading STALL` | It's a raise, and the bidder doesn't lead on that stall, perhaps because they've just been outbid |
| `no_groups` | It's a bid on several stalls, in a round of singles |
| `all_sold` | There's nothing left to reoffer |
| `not_open`, `already_open`, `closed` | It's the wrong time |
| `not_bidder`, `not_auctioneer` | It's the wrong person |
| `syntax` | It isn't a request, a price is out of range, a stall is named twice, or a raise doesn't have just one price |
| `unavailable` | The server couldn't save it |

News can arrive at any time, and comes ahead of any reply that depends on it:

| Line | Meaning |
|-|-|
| `BOARD stalls=N …` | The terms. A `STALL` line follows for every stall. From round 2 it ends with `round=N`, and `groups=yes` or `groups=no`. Everyone gets it as a further round opens, after the last round's results and ahead of the new bids. A client that falls far behind gets it in place of the news that it missed |
| `SHOUT N bidder stall=price …` | An accepted bid or raise, with the prices that were sent. A `STALL` line follows for each stall that it changed |
| `STALL name points= ask=` | If it has a leader, `leader= price= bid=` follow. A group's stalls have the same `bid` |
| `STALL name points= sold_to= price=` | A stall that was sold in an earlier round |
| `YOU name points= allowance= money= budget= activity= needed=` | For that bidder alone: what they lead on and their limits in this round, and the activity that they have and need in this period |
| `SOLD stall to= price=`, `UNSOLD stall` | The results at a close, for every stall, including earlier sales |
| `CLOCK waiting`, `CLOCK open period= period_ms= close_ms=`, `CLOCK closed` | Ends each batch of news, with the time that's left. Count down from it |
| `BYE reason` | The server is closing the connection: `syntax`, `bad_token`, `try_later`, `too_long`, `idle`, `full`, `replaced` or `stopping` |

## What's proved
`stet prove` shows that these hold for every input. They're about the auction's rules and its saved state, and the next section has the code around those.

- **Setting up.** A new auction has just the terms, stalls and bidders that were read from the hall file.
- **Limits.** Nobody ever leads on more points than their allowance, or more money than their budget. What they've bought and lead on, over all rounds, fits what the hall file gave them.
- **Bids and raises.** Each is accepted just when the rules above allow it, and then leads at exactly its prices. A raise changes no leader and no other stall's price.
- **Refusals.** A request that the rules refuse changes nothing, and the reason is true.
- **Groups.** A group's stalls are kept or lost together, and a lead is lost only when a stall of its bid is outbid. The others then ask what they did before that bid.
- **Allowances.** Within a round, a budget never changes, and an allowance changes only when a period ends, exactly as described above.
- **The clocks.** An accepted bid or raise leaves a whole quiet time from its arrival. An outage that's been noticed leaves a whole quiet time and a whole period. The auction closes the first time that it's told that the quiet time has run out, and never sooner.
- **Sales and rounds.** Whoever leads at a close has bought that stall at their price, which is at least what it first asked in that round, and nothing changes that. A reoffer is accepted just when the rules allow it, and sets the asks and limits described above. In a round of singles, a stall that gets an accepted bid is sold.
- **Every save.** An opened auction is never dropped or replaced. Each accepted bid or raise adds one `SHOUT`, with its own number, bidder and prices, to the *feed*, which is the news that all clients share. A further round is announced there once.
- **Private budgets.** The board, news and replies that are worked out for a client are the same whatever anyone else's budget is. The exception is that an accepted bid or raise shows that its bidder could afford it.
- **Who may do what.** A client signs in as whoever their token was found to belong to, and can bid or raise only in that name. Only the auctioneer can open or reoffer, and only the server's timekeeper ends a period, closes the auction or starts the clocks again.
- **Connections.** A person who signs in is always given a *seat*, which is the right to that connection, and only their own earliest is ever taken away for it. All the seats fit in the server at once, if it has room for two for each person.
- **Parsing.** No line from a client can make the parser panic.

The proofs take the store's word for how its tables work, and don't cover a data folder that's been damaged or replaced. Apart from the parser's, they're about calls that don't panic. That a reoffer is given the auction's own hall file isn't proved, but is checked on every call.

## What's only tested
- **Reading requests.** The hall file and each request are read as they were written, tokens are checked, and each request is carried out for the person who sent it.
- **What clients are told.** The lines other than `SHOUT` show the right names and numbers. Lines arrive in order, and a close isn't repeated. A client hears every bid, unless it falls over 4,096 lines behind and gets the board instead.
- **Passing lines on.** The code that sends them gives no budget away. How long a reply takes is neither proved nor tested for that.
- **Saving.** `OK` means that a request was saved, and `REFUSED unavailable` that it wasn't. A later bid or a restart settles `UNSURE`. Bids, rounds, allowances and activity survive a crash, and data from before there were rounds still opens.
- **Keeping time.** Periods end and the auction closes on time, and outages are noticed.
- **Sharing the server.** A request takes effect while its sender is behind on the news. Watchers are paced, and a person's requests take turns. The server finds how much room it has, closes a connection just when it's replaced, and gets back those that have ended or were turned away.

`stet test --scripts` compares random auctions with a plain model, and runs the whole server through simulated races, crashes, disk faults, freezes and slow saves. It also runs the largest hall on the real build. There a bid takes about 2 ms to save and 30 ms more to show to 1,000 clients, and 1,000 bids at once take about 3 s. The scripts in slow/ are run by hand, and time bids while thousands of watchers or one rival flood the server.

## The code
The program is in src/, and a file such as auction.tests has the tests of the module beside it.

- **The rules** are in auction.stet with their claims, and in its parts bids.stet, raises.stet and rounds.stet. hall.stet describes the hall file.
- **What's saved** is in state.stet, with the rules for every save in state_rules.stet and the shared news in feed.stet. A running server changes it through changes.stet, for a request (commands.stet) or a deadline (timekeeper.stet and hall_clock.stet).
- **A connection** begins in admission.stet, which finds out who it is (callers.stet) and gives it a seat (seats.stet). watcher_session.stet or person_session.stet then serves it, and the latter keeps unsent replies in outbox.stet. sockets.stet has the limits on connections and writes to a person's, and goodbye.stet sends every `BYE`. main.stet starts it all.
- **A request** waits for its turn in turns.stet, and is parsed by requests.stet. replies.stet puts the news ahead of its reply, mirror.stet works out what news a client needs, and lines.stet words it.
- **privacy.stet** is only a proof, and never runs.
- **src/scenes/** has the tests of the whole server on a simulated machine, with a file for each subject and what they share in helpers/. src/before_rounds/ has two auctions that an earlier build saved, for those tests.
- **test/ and slow/** have the scripts that run the real build, which all use test/rig.py.
