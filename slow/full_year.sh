#!/bin/sh
# Reports a year of 700,000 orders, and as many forecasts. It takes about three minutes:
#   stet build && PROGRAM=tmp/main PORT=8090 DATA=$(mktemp -d) kit/bin/with-database slow/full_year.sh
exec "$(dirname "$0")/../test/large_year.py" 700000
