#!/bin/sh
# Makes a dataset that's exactly at the limit. Long reads keep it to 1 GB of memory and 4 GB of disk.
set -eu

if [ "$(df -Pk . | awk 'NR == 2 { print $4 }')" -lt 6000000 ]; then
  echo "it needs 6 GB of free disk" > "$SKIP_FILE"
  exit 0
fi

# Only its deletion brings the sample down to the limit.
cat > limit.json <<END
{
  "seed": 1,
  "reference": {"length": 10001},
  "reads": {"length": 10000, "depth": 100000, "error_rate": 0},
  "samples": [{"name": "s", "changes": [{"type": "deletion", "at": 500, "length": 1}]}]
}
END

trap 'rm -rf out' EXIT
"$PROGRAM" limit.json out
test "$(wc -l < out/reads/s.fastq)" -eq 400000
