// A release proves what this file imports. The package's rules are in engine/rules.stet, where they
// can name the parts of a face and a rig that callers can't see.

import ./blendshapes
import ./engine/rules
