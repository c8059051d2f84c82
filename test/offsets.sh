#!/bin/sh
# Runs city.py on 90 dates, where each grid has an offset of about 20 mm.
exec python3 "$(dirname "$0")/city.py" 70 90 0.02 --reference
