import ./helpers { bases, change }

test "a header, a plain read, a split one and one that has no place" {
  reference = Genome { name: "c", gc_content: 0.5, bases: bases("GTCAGAAC"), stretches: [] }
  changes = [change(:inversion, 5, 8, "GTT"), change(:insertion, 0, 0, "AAA")]
  planted = variants.plant(reference.bases, changes)
  writer = Writer(reference, "s", planted.variants, "555")
  expect writer.header() == "@HD\tVN:1.6\tSO:unsorted\n@SQ\tSN:c\tLN:8\n@RG\tID:s\tSM:s\n"
  expect writer.records("r", Read { start: 3, strand: :backward, bases: bases("GAC"), errors: [] })
    == "r\t16\tc\t1\t60\t3M\t*\t0\t0\tGTC\t555\tRG:Z:s\tNM:i:0\n"
  expect writer.records("r", Read { start: 7, strand: :forward, bases: bases("GGT"), errors: [] })
    == "r\t16\tc\t7\t60\t2M1S\t*\t0\t0\tACC\t555\tRG:Z:s\tNM:i:0\tSA:Z:c,5,+,1M2S,60,0;\n"
      + "r\t2048\tc\t5\t60\t1M2S\t*\t0\t0\tGGT\t555\tRG:Z:s\tNM:i:0\tSA:Z:c,7,-,2M1S,60,0;\n"
  expect writer.records("r", Read { start: 0, strand: :backward, bases: bases("TTT"), errors: [] })
    == "r\t4\t*\t0\t0\t*\t*\t0\t0\tTTT\t555\tRG:Z:s\n"
}

// Returns the columns from FLAG to SEQ, for a pair from the sample AAAGTCAGGTT.
fn pair_columns(first: Read, second: Read) -> List<Text> {
  reference = Genome { name: "c", gc_content: 0.5, bases: bases("GTCAGAAC"), stretches: [] }
  changes = [change(:inversion, 5, 8, "GTT"), change(:insertion, 0, 0, "AAA")]
  planted = variants.plant(reference.bases, changes)
  writer = Writer(reference, "s", planted.variants, "555")
  records = writer.pair_records("r", Pair { first, second }, FragmentLengths { mean: 5, sd: 0 })
  records.lines().map(line => line.split('\t').list()[1..10].join(" "))
}

fn read_at(start: Size, strand: reads.Strand, letters: Str) -> Read {
  Read { start, strand, bases: bases(letters), errors: [] }
}

test "a proper pair, with mate 1 first" {
  expect pair_columns(read_at(5, :backward, "CTG"), read_at(3, :forward, "GTC"))
    == ["83 c 3 60 3M = 1 -5 CAG", "163 c 1 60 3M = 3 5 GTC"]
}

test "a split read's supplementary record describes its mate too, but has no TLEN" {
  expect pair_columns(read_at(3, :forward, "GTC"), read_at(7, :backward, "ACC"))
    == ["65 c 1 60 3M = 7 8 GTC", "129 c 7 60 2M1S = 1 -8 ACC", "2193 c 5 60 1M2S = 1 0 GGT"]
}

test "an unmapped read is put at its mate's primary record, if there is one" {
  expect pair_columns(read_at(0, :forward, "AAA"), read_at(7, :backward, "ACC"))
    == ["69 c 7 0 * = 7 0 AAA", "137 c 7 60 2M1S = 7 0 ACC", "2201 c 5 60 1M2S = 7 0 GGT"]
  expect pair_columns(read_at(0, :forward, "AAA"), read_at(0, :backward, "TTT"))
    == ["77 * 0 0 * * 0 0 AAA", "141 * 0 0 * * 0 0 TTT"]
}
