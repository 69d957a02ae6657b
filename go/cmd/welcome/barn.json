{
  "Tick": 0,
  "Stores": {
    "wood": {"Limit": 40},
    "planks": {"Limit": 100}
  },
  "Workshops": [
    {"Name": "copse", "Outputs": {"wood": 1}, "Speed": {"Batches": 1, "Ticks": 60}}
  ],
  "Boosts": [
    {"Store": "wood", "ExtraRoom": 60, "From": 0, "Until": 12000}
  ]
}
