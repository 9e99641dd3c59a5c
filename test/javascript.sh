#!/bin/sh
# Runs render.stet as JavaScript, where reading a string that's still growing copies it.
set -eu

if ! command -v node > /dev/null; then
  echo "node isn't installed" > "$SKIP_FILE"
  exit 0
fi

built=$(mktemp -d)
trap 'rm -r "$built"' EXIT
stet build test/render.stet --js "$built" > "$built/report" 2>&1 || {
  cat "$built/report"
  exit 1
}

# The compiler sees some slow code that no shape may reach.
if grep slow-in-javascript "$built/report"; then exit 1; fi
node "$built/render.js"
