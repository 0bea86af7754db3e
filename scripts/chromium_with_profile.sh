#!/bin/sh
# Starts Chromium for test/play.sh, with PLAY_PROFILE in place of the profile that was asked for.
for arg; do
  shift
  case $arg in --user-data-dir=*) arg=--user-data-dir=$PLAY_PROFILE ;; esac
  set -- "$@" "$arg"
done
exec "$PLAY_CHROME" "$@"
