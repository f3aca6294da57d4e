#!/bin/sh
# Tests run as native code, but players get JavaScript. A shot can turn on a float's last digit, so
# this checks that the puzzles are the same there, and can still be solved, that links open, and
# that a graze misses.
exec stet test --js site/src/rules/streets.tests site/src/rules/campaign.tests site/src/rules/link.tests \
  site/src/rules/physics.tests site/src/rules/attempt.tests
