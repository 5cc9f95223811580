# Prototype Wiring Record

An HTTP service on Postgres that traces continuity through each prototype's boards, cables, cut tracks and added wires, and compares the result with the intended design.
