# Polite Crawler Territories

An HTTP service that divides websites among a search company's crawlers. SPEC.md describes it.
