// Keeps a distant copy of a disk that's usable whenever the main site goes silent.

pub module
