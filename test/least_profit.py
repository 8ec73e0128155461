#!/usr/bin/env python3
# Checks the profit where a plan with a least profit only just passes one store's limit.
from auditor import expect_near, make_chain

make_chain("thin", 60, 300, price=30, counts=[0] * 9 + [1], rate=(12, "0.50"))
expect_near(21400.61, "thin", "--min-profit 150", {"store 0": ["", 75, ""]})
