#!/bin/sh
# Starts the built server, opens its first screen in Chromium, and saves a picture in tmp/frames.png.
# It fails on a 500, or if the page is blank, or logs or throws an error.
# It's skipped if Chromium doesn't start. To have it fail instead, as in CI, remove --skip-without-chromium.
cd "$(dirname "$0")/.." || exit

# At the end Chromium is killed, and its temporary profile is removed at once. On a busy machine its
# helper processes are still writing there, and the removal fails with ENOTEMPTY. So it's given a
# profile of ours, which stays until the next run.
PLAY_CHROME=${CHROME:-$(command -v chromium || command -v chromium-browser || command -v google-chrome)}
if [ -n "$PLAY_CHROME" ]; then
  export PLAY_CHROME PLAY_PROFILE="$PWD/tmp/play-profile" CHROME="$PWD/scripts/chromium_with_profile.sh"
  rm -rf "$PLAY_PROFILE"
fi

exec node "$STET_ROOT/web/browser/screenshots.mjs" --skip-without-chromium "$PROGRAM" tmp/frames.png
