#!/bin/sh
# Runs 256 local layouts beside the whole one, on 10 million cells. It panics if they ever differ.
set -eu

stet build bench/processes.stet -o tmp/processes
tmp/processes 500
