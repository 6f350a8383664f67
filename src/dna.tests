import ./helpers { bases }

expect text(reverse_complement(bases("AACGTTTG"))) == "CAAACGTT"
expect parse("acGT") == parse("ACGT")
expect parse("ACNT") is none

test "text reads back the same" (strand: List<Base>) { expect parse(text(strand)) == strand }
