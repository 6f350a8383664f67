import ./helpers { bases }
import ./reads { ReadError }

expect qualities(3, 0.01) == "555"
expect qualities(1, 0.0) == "I"
expect qualities(1, 0.000_000_1) == "I"
expect qualities(1, 1.0) == "!"

test "a read and its origin" {
  errors: List<ReadError> = [
    ReadError { offset: 0, original: :c, reported: :a },
    ReadError { offset: 3, original: :g, reported: :t },
  ]
  read = Read { start: 9, strand: :backward, bases: bases("ACGT"), errors }
  expect fastq_record(read_name("s", 0), read, "5555") == "@s.1\nACGT\n+\n5555\n"
  expect origin_line("s.1", read) == "s.1\t10\t13\t-\t1:C>A,4:G>T\n"
  expect origin_line("s.1", Read { ..read, strand: :forward, errors: [] }) == "s.1\t10\t13\t+\t.\n"
}

test "a pair's origins end in the mate's number" {
  first = Read { start: 9, strand: :backward, bases: bases("ACGT"), errors: [] }
  second = Read { start: 2, strand: :forward, bases: bases("GGCA"), errors: [] }
  expect pair_origin_lines("s.1", Pair { first, second })
    == "s.1\t10\t13\t-\t.\t1\ns.1\t3\t6\t+\t.\t2\n"
}
