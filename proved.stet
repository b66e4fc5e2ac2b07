// This file is only here for its proofs. The package's users can't import it.

import ./model/cluster
