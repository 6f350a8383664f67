// seqfixture DESCRIPTION OUT
import cli
import file_trees { TreeWriter }
import io
import system
import ./dataset
import ./description { Refusal }
import ./genome
import ./out_folder
import ./pairs
import ./reads
import ./size_limit

// Invents a small genome and samples of it, and writes their reads with the exact answers.
data Options {
  description: cli.File,  // a JSON file that says what to make
  out: cli.File,          // the folder to create: new or empty, and not the working one
}

Options is cli.Cli { description as "DESCRIPTION", out as "OUT" }

const refused: u8 = 1
const unreadable: u8 = 2
const unwritable: u8 = 3

// The only way to change a file is to save a new folder whole, which may not replace an old one.
claim never uses files except [
  io.read,
  io.is_same_file,
  out_folder.refuse_new_permissions,
  out_folder.explain_empty_folder,
  file_trees.save_tree_with,
  TreeWriter.add_file,
]

claim before file_trees.save_tree_with(_, options, _) {
  not options.replace_target and options.durable and not file_trees.save_tree_with called
}

// No sample, as it really came out, is read to a depth that's over the limit. The number is
// spelled out on purpose, so that a slip in size_limit.stet would break these proofs.
claim before reads.cut(_, _, sample, sequencing) { sample.size * sequencing.depth <= 1_000_000_000 }

claim before pairs.cut(_, _, sample, sequencing, _) {
  sample.size * sequencing.depth <= 1_000_000_000
}

// The limit is checked before any bases are made, and before the disk is touched.
claim before genome.invent(_, _) { size_limit.refuse_oversized returned _ }
claim before file_trees.save_tree_with(_, _, _) { size_limit.refuse_oversized returned _ }

// A run that fails prints no warning.
claim before warn(_) { out_folder.save returned _ }

fn report(exit_code: u8, message: Str) -> u8 {
  io.report(exit_code, "seqfixture: {system.unquoted_line(message)}")
}

fn warn(message: Str) { io.print_error("seqfixture: warning: {message}") }

fn main() -> u8 {
  options = cli.read<Options>("seqfixture") catch e { return cli.report(e) }
  source = io.read(options.description.path()) catch e { return report(unreadable, "{e}") }
  {
    wanted = description.parse(source)
    size_limit.refuse_oversized(wanted)
    out_folder.refuse_working_folder(options.out.path())
    for warning in dataset.make(options.out.path(), wanted) { warn(warning) }
  } catch e {
    return match e {
      Refusal(refusal) => report(refused, "{options.description.text()}: {refusal.message}")
      else => report(unwritable, "can't create {options.out.text()}: {e}")
    }
  }

  0
}
