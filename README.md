# Lowering the water sampler

A ship's live depth profile, which finds ocean layers on the way down and calls the stops for
filling sample bottles on the way up.
