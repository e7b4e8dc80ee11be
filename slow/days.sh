#!/bin/sh
# The simulated days again, with 400 for each fault. It takes some minutes. Run it from the package's
# folder.
exec test/hosts.sh 400
