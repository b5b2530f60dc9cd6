# Faces Under the Grout

A recognition race over one smeared mosaic, played over plain TCP. SPEC.md describes it.
