#!/bin/sh
# Drives every leg on every slope, coming from every other. It takes several minutes.
cd "$(dirname "$0")/.." || exit 1
report=$(stet eval src/journey.stet --for 1h <<'END'
legs.share_of_lines(each(0..200), 200).all(line => legs.is_flawless_on_any_slopes(line))
END
)
echo "$report"
echo "$report" | grep -q '=> true (all 200 cases)$'
