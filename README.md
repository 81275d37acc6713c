# sherds

Pairs pottery sherds by how well their broken edges agree. SPEC.md describes it.
