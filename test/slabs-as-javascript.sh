#!/bin/sh
# Tests run as native code, but a player's slab is made by the page's JavaScript. So this makes all
# 999 that way too, and holds them to the same fingerprints.
exec stet test --js site/src/rules/puzzle.tests
