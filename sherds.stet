// Pairs pottery sherds by how well their broken edges agree.

pub module
