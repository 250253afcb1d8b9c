#!/bin/sh
# Starts Chromium for test/play.sh, with its network service inside the main process.
# As a process of its own, that service outlives the browser for a moment, and saves a file in the
# profile while the profile is being removed. The removal then fails with ENOTEMPTY.
exec chromium --enable-features=NetworkServiceInProcess2 "$@"
