#!/usr/bin/env python3
# Checks what one strike leaves where no store has room, so that parcels balance to the garment.
from auditor import expect_near, make_chain

rate = (12, "0.50")
make_chain("deep", 20, 30, 30, [0, 0, 5, 12], rate)
expect_near(76961.54, "deep", "--strike 1", {"*": [5, "", 0]})
make_chain("shallow", 30, 100, 30, [0, 0, 1, 2], rate)
expect_near(1267.97, "shallow", "--strike 23", {"*": [2, "", 0]})
