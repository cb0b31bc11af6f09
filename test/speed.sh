#!/bin/sh
# A .stet script isn't optimized, so its times say nothing about a user's build.
set -e
stet build bench/limit.stet -o tmp/limit
tmp/limit
