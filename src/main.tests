// Runs the real main on a simulated network, disk and clock, for the scenes in src/scenes.
import json
import server/scenarios { checkpoint, send_sigterm, start, write_file }

with scenarios

// What differs between the scenes' configs. A time that's none is left to the relay's default.
pub data Setup {
  warning_seconds: Int = 10,
  turn_seconds: Int? = none,
  away_seconds: Int? = none,
  treasurers: List<Text> = ["rosa"],
  families: List<Text> = ["cruz", "vega"],
  phones: List<Text> = ["5201", "5202", "5301"],
}

table members_of(family: Str) -> List<Text> {
  "cruz" => ["ana", "luis"]
  "vega" => ["eva"]
  "ruiz" => ["oli"]
  else   => []
}

// 5201 and 5202 cost a cent a second, 5301 has a day rate and a night rate, and 8001 is free.
const tariffs_json = `
  [
    {"prefix": "52", "first_step": 1, "step": 1, "rates": [{"from": "00:00", "per_minute": 0.60}]},
    {"prefix": "53", "first_step": 30, "step": 6, "rates": [
      {"from": "08:00", "per_minute": 0.40}, {"from": "20:00", "per_minute": 0.20}
    ]},
    {"prefix": "80", "first_step": 1, "step": 1, "rates": [{"from": "00:00", "per_minute": 0}]}
  ]
  `

pub fn Setup.config_text(self) -> Text {
  var waitlist_times = ""
  if @turn_seconds is some(seconds) { waitlist_times.add("\"turn_seconds\": {seconds}, ") }
  if @away_seconds is some(seconds) { waitlist_times.add("\"away_seconds\": {seconds}, ") }
  """
    \{
      "time_zone": "America/Mexico_City",
      "warning_seconds": {@warning_seconds}, "slice_seconds": 2,
      {waitlist_times}"ring_seconds": 20,
      "treasurers": {json.encode(@treasurers)},
      "families": {json.encode(Map.of(@families, family => (family, members_of(family))))},
      "phones": {json.encode(@phones)},
      "tariffs": {tariffs_json}
    }
    """
}

pub fn Setup.names(self) -> List<Text> {
  @treasurers + @families.flat_map(family => members_of(family)) + @phones
}

pub fn token_of(name: Str) -> Text { "secret-token-of-{name}" }

pub fn Setup.tokens(self) -> Text {
  "TOKENS={@names().map(name => "{name}:{token_of(name)}").join(",")}"
}

pub fn with_server(scenario: fn()) { with_setup(Setup {}, scenario) }

// The books are empty, and nobody is signed in.
pub fn with_setup(setup: Setup, scenario: fn()) {
  scenarios.run(
    main,
    settings: [
      "--listen",
      "127.0.0.1:8090",
      "--config",
      "association.json",
      "--data",
      "data",
      setup.tokens(),
    ],
    files: [("association.json", setup.config_text())],
    scenario,
  )
}

test "the relay doesn't start on a config that it can't follow" {
  with_server(() => {
    (good, bad, complaint) = each(
      (`["eva"]`, `["eva", "ana"]`, "listed twice"),
      (`["eva"]`, `[]`, "isn't in the config"),
      (`"luis"`, `"Luis Cruz"`, "starting with a letter"),
      (`"prefix": "53"`, `"prefix": "54"`, "no tariff covers"),
      (`"prefix": "53"`, `"prefix": "52"`, "two tariffs have the prefix"),
      ("20:00", "08:00", "in order of time"),
      ("0.60", "-0.60", "per_minute"),
      (`"ring_seconds": 20`, `"away_seconds": 0`, "away_seconds"),
      (`"ring_seconds": 20`, `"away_seconds": 3601`, "away_seconds"),
      (`"ring_seconds": 20`, `"turn_seconds": 0`, "turn_seconds"),
      (`"ring_seconds": 20`, `"turn_seconds": 3601`, "turn_seconds"),
      ("Mexico_City", "Atlantis", "time zone"),
    )
    send_sigterm()
    write_file("association.json", Setup {}.config_text().replace(good, bad))
    since = checkpoint()
    start([])
    expect since.exit_codes() == [2]
    expect since.was_logged(complaint)
  })
}
