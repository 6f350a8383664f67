#!/bin/sh
# Makes a genome the size of a bacterium's, with a long insertion that slides over a long repeat.
set -eu

cat > large.json <<END
{
  "seed": 1,
  "reference": {"length": 5000000, "repeats": [
    {"at": [4000000], "unit": "G"},
    {"at": [4000001], "unit": "A", "copies": 900000}
  ]},
  "reads": {"length": 150, "depth": 3},
  "samples": [{"name": "s", "changes": [
    $(seq -f '{"type": "deletion", "at": %.0f, "length": 3},' 100 100 3000000)
    {"type": "inversion", "at": 3100000, "length": 500000},
    {"type": "insertion", "after": 4900000, "bases": "$(head -c 100000 /dev/zero | tr '\0' A)"}
  ]}]
}
END

"$PROGRAM" large.json out
test "$(grep -vc '^#' out/answers/s.vcf)" = 30002
test "$(tail -n 1 out/answers/s.vcf | cut -f 2,4)" = "$(printf '4000000\tG')"
test "$(tail -n +2 out/answers/s.fa | tr -d '\n' | wc -c)" -eq 5010000

# With pairs, it has the same answers, and 100,000 bases of insertion that no mate can be put in.
sed 's/"depth": 3/&, "fragments": {"mean": 500, "sd": 100}/' large.json > paired.json
"$PROGRAM" paired.json paired
for name in reference.fa answers/repeats.bed answers/s.fa answers/s.vcf; do
  cmp "out/$name" "paired/$name"
done
test "$(wc -l < paired/reads/s_R1.fastq)" -eq "$(wc -l < paired/reads/s_R2.fastq)"
test "$(cut -f 2 paired/answers/s.sam | grep -cx 77)" -gt 1000

# Random substitutions fill all of its room. Its changes take up over 1,500,000 bases, and the exact
# number depends on how far each deletion slides.
sed 's/"name": "s",/& "random_substitutions": 2147483647,/' large.json > too-many.json
if "$PROGRAM" too-many.json refused 2> stderr; then exit 1; fi
room=$(sed -n 's/.*sample s: .* has room for //p' stderr)
test "$room" -gt 3400000
test "$room" -lt 3480000
sed "s/2147483647/$room/" too-many.json > full.json
"$PROGRAM" full.json full 2> stderr
tail -n 1 stderr | grep -q 'warning: sample s: the insertion after 4900000 .* 4000000-4900000;'
test "$(grep -c KIND=substitution full/answers/s.vcf)" = "$room"
grep -v KIND=substitution full/answers/s.vcf | cmp - out/answers/s.vcf
