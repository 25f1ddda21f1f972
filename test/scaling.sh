#!/bin/sh
# Fails if the cost of shrink_to grows as the square of the number of segments. It takes 4.5 GiB.
set -eu
stet build bench/scaling.stet -o tmp/scaling
tmp/scaling
