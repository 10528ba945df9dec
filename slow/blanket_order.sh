#!/bin/sh
# Reports a year with one blanket order at once, and again 75 s later. Run it as full_year.sh says.
exec "$(dirname "$0")/../test/blanket_order.py" 75
