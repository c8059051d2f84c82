#!/bin/sh
# Runs city.py on four years of dates, with some year-long grids, whose loops are long too.
exec python3 "$(dirname "$0")/city.py" 50 120 0.02 20
