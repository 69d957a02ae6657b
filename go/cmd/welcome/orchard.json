{
  "Tick": 0,
  "Stores": {
    "apples": {"Limit": 2000, "Stock": {"Items": 150}},
    "wood": {"Limit": 500},
    "juice": {"Limit": 800},
    "barrels": {"Limit": 40},
    "cider": {"Limit": 300}
  },
  "Workshops": [
    {"Name": "orchard", "Outputs": {"apples": 1}, "Speed": {"Batches": 1, "Ticks": 10}},
    {"Name": "copse", "Outputs": {"wood": 1}, "Speed": {"Batches": 1, "Ticks": 300}},
    {"Name": "press", "Inputs": {"apples": 7}, "Outputs": {"juice": 2}, "Speed": {"Batches": 1, "Ticks": 170}},
    {"Name": "cooper", "Inputs": {"wood": 5}, "Outputs": {"barrels": 1}, "Speed": {"Batches": 1, "Ticks": 2400}},
    {"Name": "cellar", "Inputs": {"juice": 30, "barrels": 1}, "Outputs": {"cider": 1}, "Speed": {"Batches": 1, "Ticks": 3600}}
  ],
  "Boosts": [
    {"Workshop": "orchard", "ExtraPercent": 100, "From": 0, "Until": 14400},
    {"Workshop": "cellar", "ExtraPercent": 50, "From": 432000, "Until": 604800}
  ],
  "Queue": [
    {"Name": "iron press", "Cost": {"cider": 20, "wood": 100}, "Ticks": 7200, "Workshop": "press", "Speed": {"Batches": 1, "Ticks": 45}},
    {"Name": "second vat", "Cost": {"cider": 120}, "Ticks": 86400, "Workshop": "cellar", "Speed": {"Batches": 2, "Ticks": 3600}},
    {"Name": "deep cellar", "Cost": {"cider": 250, "wood": 400}, "Ticks": 172800, "Store": "cider", "Limit": 1000},
    {"Name": "windmill", "Cost": {"cider": 900}, "Ticks": 86400, "Workshop": "press", "Speed": {"Batches": 1, "Ticks": 20}}
  ]
}
