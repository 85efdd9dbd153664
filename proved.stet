// This file is only here for its proofs, and the package's users can't import it.

import ./proofs/world
