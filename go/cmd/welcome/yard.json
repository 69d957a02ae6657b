{
  "Tick": 0,
  "Stores": {
    "wood": {"Limit": 500, "Reserve": 20},
    "planks": {"Limit": 100}
  },
  "Workshops": [
    {"Name": "copse", "Outputs": {"wood": 1}, "Speed": {"Batches": 1, "Ticks": 60}},
    {"Name": "saw", "Inputs": {"wood": 1}, "Outputs": {"planks": 1}, "Speed": {"Batches": 1, "Ticks": 30}}
  ],
  "Queue": [
    {"Name": "shed", "Cost": {"wood": 50}, "Ticks": 60, "Store": "planks", "Limit": 1000, "SaveUp": true}
  ]
}
