{"patch":11,"moves":[
  {"place":["ingrid",{"column":13,"row":6}]},"end_shift",
  {"photograph":0},{"lift":0},{"place":["tomas",{"column":3,"row":0}]},{"place":["ingrid",{"column":3,"row":0}]},"end_shift",
  "end_shift",
  {"photograph":1},{"lift":1},{"place":["ingrid",{"column":12,"row":1}]},{"place":["tomas",{"column":12,"row":1}]},"end_shift",
  "end_shift",
  {"photograph":2},{"lift":2},{"place":["ingrid",{"column":2,"row":6}]},"end_shift",
  {"photograph":3},{"lift":3},{"place":["ingrid",{"column":11,"row":3}]},{"place":["tomas",{"column":11,"row":3}]},"end_shift",
  {"lift":5},{"place":["blanket_a",{"column":7,"row":5}]},{"place":["blanket_b",{"column":5,"row":1}]},{"place":["ingrid",{"column":5,"row":2}]},{"place":["tomas",{"column":5,"row":2}]},"end_shift",
  {"photograph":6},{"lift":6},{"place":["ingrid",{"column":11,"row":5}]},{"place":["tomas",{"column":11,"row":5}]},"end_shift",
  {"photograph":7},{"lift":7},{"recall":"blanket_a"},"end_shift",
  "end_shift",
  "end_shift",
  "end_shift",
  "end_shift"
],"best_scores":[[11,322]]}
