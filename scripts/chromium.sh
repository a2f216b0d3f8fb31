#!/bin/sh
# Starts the Chromium that REAL_CHROME names, with a fresh profile in tmp/, for test/play.sh.
#
# Stet's screenshot script ends by killing Chromium's main process and removing the profile that it
# gave it. Chromium's helper processes live a moment longer, and if one saves a file just then, the
# removal fails with ENOTEMPTY, and so does the test. With the profile somewhere else, nothing ever
# writes in the folder that's removed.
set -e
profile="$(cd "$(dirname "$0")/.." && pwd)/tmp/chromium-profile"
rm -rf "$profile"

for argument; do
  shift
  case $argument in
    --user-data-dir=*) set -- "$@" "--user-data-dir=$profile" ;;
    *) set -- "$@" "$argument" ;;
  esac
done
exec "$REAL_CHROME" "$@"
