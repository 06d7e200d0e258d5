// Runs the real main on a simulated machine, with its own network, disk and clock.
import json
import server/scenarios { kill, power_loss, send_sigterm, start }
import /src/hall { Hall }
import /src/main
import ./faulty_disk { FaultyDisk }
import ./halls { small_hall }

pub const flags = "--listen 127.0.0.1:8090 --hall hall.json"

pub fn token_of(name: Str) -> Text { "long-token-of-{name}" }

// The hall's bidders, and then the auctioneer.
pub fn people_in(hall: Hall) -> List<Text> {
  hall.bidders.map(bidder => Text(bidder.name)) + ["auctioneer"]
}

// The setting that gives each of these people their token.
pub fn tokens_for(names: [Text]) -> Text {
  "TOKENS=" + names.map(name => "{name}:{token_of(name)}").join(",")
}

// A faulty disk works like the usual one until the scene gives it a fault, through `Syncs`.
pub fn with_server(
  hall: Hall = small_hall,
  has_faulty_disk: Bool = false,
  autostart: Bool = true,
  scenario: fn(),
) {
  tokens = tokens_for(people_in(hall))
  settings = [tokens[..]] + flags.words().list()
  file = json.encode(hall)
  files = [("hall.json", file.bytes)]
  if has_faulty_disk {
    scenarios.run(
      () => with Disk = FaultyDisk {} { main.main() },
      autostart,
      settings,
      files,
      scenario,
    )
  } else {
    scenarios.run(main.main, autostart, settings, files, scenario)
  }
}

pub type Stop = killed | shut_down | power_cut

pub fn restart(stop: Stop) {
  match stop {
    :killed => kill()
    :shut_down => send_sigterm()
    :power_cut => power_loss()
  }

  start([])
}
