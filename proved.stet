// Where Stet starts when it proves the whole package. It finds this file by its name, and without
// it a release would leave out laws.stet.

// This also covers a call that's added without `claim terminates`. It isn't beside `must not panic`
// in step_bands.stet, since there it makes `stet add` warn users of guards that are in fact proved.
must terminate

import ./laws

// The laws import this too, but `must terminate` misses a new call unless this file does.
import ./step_bands
