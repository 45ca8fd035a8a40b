#!/bin/sh
# test/pavement_types.py on the hardest inventory that the quotas allow. It takes several minutes,
# and needs the same variables.
set -e
HARDEST=1 exec "$(dirname "$0")/../test/pavement_types.py"
