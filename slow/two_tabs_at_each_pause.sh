#!/bin/sh
# Builds the site, and races a turn against a harder try with four pauses. It takes over a minute.
set -e
cd "$(dirname "$0")/.."
stet build
SITE=site/tmp/site test/two_tabs.py 0.3 0.5 0.7 1
