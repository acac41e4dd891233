// Short codes that stay recognizable after a slip, which is a symbol that's replaced, added or
// lost.

pub module
