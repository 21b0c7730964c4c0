#!/bin/sh
# Runs the large fixtures optimized, since an unoptimized build checks all of an IdMap at every add.
set -e
stet build bench/large.stet -o tmp/large
tmp/large
stet build bench/resume.stet -o tmp/resume
tmp/resume
stet build bench/requests.stet -o tmp/requests
tmp/requests
