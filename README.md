# recheck

A Stet package that queues a recheck for each test-fixture probe whose pads moved in a board revision. SPEC.md describes it.
