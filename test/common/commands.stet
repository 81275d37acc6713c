// This module has nothing but commands.fakes, which can only be imported through it.
