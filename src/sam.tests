import ./helpers { bases, change }

test "a header, a plain read, a split one and one that has no place" {
  reference = Genome { name: "c", gc_content: 0.5, bases: bases("GTCAGAAC"), stretches: [] }
  changes = [change(:inversion, 5, 8, "GTT"), change(:insertion, 0, 0, "AAA")]
  planted = variants.plant(reference.bases, changes)
  writer = Writer(reference, "s", planted.variants, "555")
  expect writer.header() == "@HD\tVN:1.6\tSO:unsorted\n@SQ\tSN:c\tLN:8\n@RG\tID:s\tSM:s\n"
  expect writer.records("r", Read { start: 3, strand: :backward, bases: bases("GAC"), errors: [] })
    == "r\t16\tc\t1\t60\t3M\t*\t0\t0\tGTC\t555\tRG:Z:s\tNM:i:0\n"
  expect writer.records("r", Read { start: 7, strand: :forward, bases: bases("GGT"), errors: [] })
    == "r\t16\tc\t7\t60\t2M1S\t*\t0\t0\tACC\t555\tRG:Z:s\tNM:i:0\tSA:Z:c,5,+,1M2S,60,0;\n"
      + "r\t2048\tc\t5\t60\t1M2S\t*\t0\t0\tGGT\t555\tRG:Z:s\tNM:i:0\tSA:Z:c,7,-,2M1S,60,0;\n"
  expect writer.records("r", Read { start: 0, strand: :backward, bases: bases("TTT"), errors: [] })
    == "r\t4\t*\t0\t0\t*\t*\t0\t0\tTTT\t555\tRG:Z:s\n"
}
