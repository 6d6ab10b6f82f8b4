#!/bin/sh
# Runs test/large_retry.py with all of its emails, which takes minutes. Run it from the project's
# top, after `stet build`. It has a database of its own, and uses three ports from PORT.
set -eu
top=$PWD
folder=$(mktemp -d)
trap 'rm -rf "$folder"' EXIT
cd "$folder"
unset DATABASE_URL
PROGRAM=$top/tmp/main PORT=${PORT:-8180} DATA=$folder/data \
  "$top/kit/bin/with-database" "$top/test/large_retry.py" --with-emails
