# boost

Boosted regression trees, as a Stet package. SPEC.md says what it's for.
