#!/bin/sh
# Starts Chromium with its network service inside the browser's own process. As a separate process,
# the service outlives the browser, and saves its state in the profile while that's being deleted.
# On a busy machine, that fails test/play.sh with ENOTEMPTY.
exec chromium --enable-features=NetworkServiceInProcess2 "$@"
