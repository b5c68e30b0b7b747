#!/bin/sh
# Starts the built server, opens its first screen in Chromium, and saves a picture in tmp/frames.png.
# It fails on a 500, or if the page is blank, or logs or throws an error.
# It's skipped if Chromium doesn't start. To have it fail instead, as in CI, remove --skip-without-chromium.
cd "$(dirname "$0")/.." || exit

# Chromium's helpers can write to its profile for a moment after it's killed. The profile that it's given
# is removed just then, which now and then failed with ENOTEMPTY. So this starts it with another one,
# in the script's temporary folder, which `stet test` removes later.
if browser=$(command -v "${CHROME:-chromium}"); then
  folder=$(mktemp -d) || exit
  export CHROME="$folder/chromium"
  cat > "$CHROME" <<END
#!/bin/sh
for flag; do
  shift
  case \$flag in --user-data-dir=*) flag="--user-data-dir=$folder/profile" ;; esac
  set -- "\$@" "\$flag"
done
exec "$browser" "\$@"
END
  chmod +x "$CHROME" || exit
fi

exec node "$STET_ROOT/web/browser/screenshots.mjs" --skip-without-chromium "$PROGRAM" tmp/frames.png
