// Decides whether a radio can transmit a set of carriers. C programs call the exports of this
// module and of those that it imports.

import ./compile
import ./problem
