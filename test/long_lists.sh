#!/bin/sh
# Fails if a touch in a field with 50,000 entries takes 5 ms.
set -e
stet build bench/long_lists.stet -o tmp/long_lists
tmp/long_lists
