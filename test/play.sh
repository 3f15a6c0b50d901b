#!/bin/sh
# Starts the built server, opens its first screen in Chromium, and saves a picture in tmp/frames.png.
# It fails on a 500, or if the page is blank, or logs or throws an error.
# It's skipped if Chromium doesn't start. To have it fail instead, as in CI, remove --skip-without-chromium.

# screenshots.mjs removes the profile that it gave Chromium once the main process has ended. On a busy
# machine the helper processes are still writing there, and it fails with ENOTEMPTY. So Chromium is
# started with a profile in the folder where this script starts, which `stet test` removes later.
if REAL_CHROME=$(command -v "${CHROME:-chromium}" || command -v chromium-browser); then
  export REAL_CHROME CHROME="$PWD/chromium"
  cat >"$CHROME" <<'END' && chmod +x "$CHROME" || exit
#!/bin/sh
for argument; do
  shift
  case $argument in --user-data-dir=*) argument="--user-data-dir=$(dirname "$0")/profile" ;; esac
  set -- "$@" "$argument"
done
exec "$REAL_CHROME" "$@"
END
fi

cd "$(dirname "$0")/.." || exit
exec node "$STET_ROOT/web/browser/screenshots.mjs" --skip-without-chromium "$PROGRAM" tmp/frames.png
