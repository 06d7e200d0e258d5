# Many Lots Open Outcry
A TCP server that auctions all the stalls of a market hall at once, in public view.
