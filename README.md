# Grant shortlist by comparison

An HTTP service that builds a ranked grant shortlist by handing volunteer readers two applications at
a time.
