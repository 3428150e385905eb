// A rolling store of match footage, in which clips are kept in place while recording continues.

pub module
