#!/bin/sh
# Fails if shrink_to keeps too much of a large heap, or costs far more than a visit to its blocks.
# It takes 4.5 GiB.
set -eu
stet build bench/scaling.stet -o tmp/scaling
tmp/scaling
