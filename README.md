# Word Gets Around the Village

A library for a Rust game, which spreads eyewitness accounts among villagers who forget, embellish
and doubt.
