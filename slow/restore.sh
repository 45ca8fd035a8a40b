#!/bin/sh
# test/restore.py, with the server running while the tables are gone. Postgres then logs errors,
# which `stet test` doesn't allow. It needs the same variables.
set -e
NO_PAUSE=1 exec "$(dirname "$0")/../test/restore.py"
