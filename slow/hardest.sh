#!/bin/sh
# test/county.py on the hardest inventory that the quotas allow. It takes about ten minutes, and
# needs the same variables.
set -e
HARDEST=1 exec "$(dirname "$0")/../test/county.py"
