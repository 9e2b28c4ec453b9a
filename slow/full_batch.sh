#!/bin/sh
# Fills a batch with the largest patches. PROGRAM is the built server, DATABASE_URL names an empty
# database, and PORT and the port after it have to be free.
set -e
exec "$(dirname "$0")/../test/largest_batch.py" 100
