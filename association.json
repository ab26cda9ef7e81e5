{
  "time_zone": "America/Mexico_City",
  "warning_seconds": 30,
  "slice_seconds": 10,
  "ring_seconds": 45,
  "turn_seconds": 20,
  "away_seconds": 120,
  "treasurers": ["rosa"],
  "families": {"cruz": ["ana", "luis"], "vega": ["eva"]},
  "phones": ["529515550101", "529515550102", "529535550177"],
  "tariffs": [
    {
      "prefix": "52951", "first_step": 60, "step": 60,
      "rates": [{"from": "00:00", "per_minute": 0.10}]
    },
    {
      "prefix": "52", "first_step": 30, "step": 6,
      "rates": [{"from": "08:00", "per_minute": 0.185}, {"from": "20:00", "per_minute": 0.09}]
    }
  ]
}
