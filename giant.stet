// Exact integers that are stored as runs of equal bits, whose lengths are such integers too.

pub module
