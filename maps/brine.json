{
  "plant": {
    "capacity_litres": 1000,
    "high_level_litres": 950,
    "room_celsius": 20,
    "start": {"litres": 0, "celsius": 20, "concentration": 0},
    "inlets": [
      {"name": "water", "flow": 600, "celsius": 15, "concentration": 0},
      {"name": "brine", "flow": 300, "celsius": 25, "concentration": 24}
    ],
    "drain_flow": 900,
    "heater": {"kilowatts": 400, "covered_litres": 200, "trip_celsius": 85}
  },
  "holding": [
    {"address": 0, "point": "inlet.water", "type": "uint16", "scale": 10},
    {"address": 1, "point": "inlet.brine", "type": "uint16", "scale": 10},
    {"address": 2, "point": "drain", "type": "uint16", "scale": 10},
    {"address": 3, "point": "stirrer", "type": "uint16", "scale": 10},
    {"address": 4, "point": "heater", "type": "float32"},
    {"address": 6, "point": "reset", "type": "uint16"}
  ],
  "input": [
    {"address": 0, "point": "level", "type": "uint16", "scale": 100},
    {"address": 1, "point": "volume", "type": "uint32", "scale": 1000},
    {"address": 3, "point": "temperature", "type": "float32"},
    {"address": 5, "point": "concentration", "type": "float32", "word_order": "low_first"},
    {"address": 7, "point": "trips", "type": "uint16"}
  ],
  "coils": [
    {"address": 0, "point": "inlet.water"},
    {"address": 1, "point": "inlet.brine", "on": 50},
    {"address": 2, "point": "drain"},
    {"address": 3, "point": "stirrer"},
    {"address": 4, "point": "heater"},
    {"address": 5, "point": "reset.high_level"},
    {"address": 6, "point": "reset.dry_heater"},
    {"address": 7, "point": "reset.overheat"}
  ],
  "discrete": [
    {"address": 0, "point": "trip.high_level"},
    {"address": 1, "point": "trip.dry_heater"},
    {"address": 2, "point": "trip.overheat"},
    {"address": 3, "point": "cause.high_level"},
    {"address": 4, "point": "cause.dry_heater"},
    {"address": 5, "point": "cause.overheat"},
    {"address": 6, "point": "ready.heater"},
    {"address": 7, "point": "ready.inlet.water"},
    {"address": 8, "point": "level", "on_at": 80, "off_at": 75},
    {"address": 9, "point": "level", "on_at": 20, "off_at": 25}
  ]
}
