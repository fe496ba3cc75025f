# Next Object Before It Sets

An observing guide for an astronomy club, as an HTTP service. SPEC.md describes it.
