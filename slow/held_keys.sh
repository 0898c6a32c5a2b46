#!/bin/sh
# Times seven-second holds on an optimized build. Run it from the project's top, on an idle machine.
set -e
stet build
SITE=site/tmp/site test/held_keys.mjs --timed
