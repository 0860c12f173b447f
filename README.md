# sinkhorn

Optimal transport between weighted point sets, by Sinkhorn iteration.
