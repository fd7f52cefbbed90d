{
  "title": "Rush hours",
  "periods": [
    {
      "from": "07:00",
      "cars": [{"parking": 0}, {"parking": 0}, {"parking": 0}, {"parking": 0}],
      "rules": [
        {"cars": {"status": ["idle", "approaching"]}, "pick": "nearest"},
        {"pick": "fewest_stops"}
      ]
    },
    {
      "from": "09:45",
      "cars": [{"parking": 0}, {"parking": 5}, {"parking": 8}, {"parking": 13}],
      "rules": [
        {"cars": {"status": ["idle", "approaching"], "load_at_most": 10}, "pick": "nearest"},
        {"calls": {"lit_for_at_least": 20}, "pick": "fewest_stops"}
      ]
    },
    {
      "from": "16:15",
      "cars": [
        {"zone": {"low": 0, "high": 8}, "parking": 4},
        {"zone": {"low": 0, "high": 8}, "parking": 7},
        {"zone": {"low": 9, "high": 15}, "parking": 11},
        {"zone": {"low": 9, "high": 15}, "parking": 14}
      ],
      "rules": [
        {"cars": {"status": ["idle", "approaching"]}, "pick": "nearest"},
        {"cars": {"in_zone": false}, "pick": "fewest_stops"}
      ]
    }
  ]
}
