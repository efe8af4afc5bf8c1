// These tests run the real main on a simulated machine.
import sim
import unix { SignalKind }
import server/scenarios {
  CommandResult, check_all_or_nothing, read_file, read_file_bytes, run_command, write_file,
  main_host, start_command,
}

const reads = "ACGT\n\nGGNNA\nACGT\n"

const fastq_reads = "@a\nACGT\n+\nIIF#\n@\n\n+\n\n@b 2\nGGNNA\n+b 2\n@+!~I\n"

fn with_tool(scene: fn()) {
  scenarios.run(main, autostart: false, files: [("in", reads)], scene)
}

fn saved_archive() -> List<u8> { read_file_bytes("packed") else panic("nothing was packed") }

fn refused(exit_code: Int, message: Str) -> CommandResult {
  CommandResult { exit_code, stderr: "readpack: {message}\n" }
}

test "fragments come back, through files or streams" with scenarios {
  with_tool(() => {
    expect run_command("pack in packed --ordered") == CommandResult {}
    expect run_command("unpack packed out") == CommandResult {}
    expect read_file("out") == reads
    expect run_command("unpack - -", input: saved_archive()) == CommandResult { stdout: reads }
  })
}

test "line endings aren't part of a fragment, and no fragments make an archive too" with scenarios {
  with_tool(() => {
    for (input, output) in [("AC\r\nGT", "AC\nGT\n"), ("\n", "\n"), ("", "")] {
      expect run_command("pack - packed", input: input) == CommandResult {}
      expect run_command("unpack packed -") == CommandResult { stdout: output }
    }
  })
}

test "a byte-order mark alone is an empty input" with scenarios {
  with_tool(() => {
    for (input, output) in [
      ("\u{feff}", ""),
      ("\u{feff}\r\n", "\n"),
      ("\u{feff}ACGTN\n\nGGT", "ACGTN\n\nGGT\n"),
    ] {
      write_file("in", input)
      for command in ["pack in packed", "pack in packed --ordered", "pack - packed --ordered"] {
        expect run_command(command, input: input) == CommandResult {}
        expect run_command("unpack packed -") == CommandResult { stdout: output }
      }
    }
  })
}

test "chains change the order, unless it's to be kept" with scenarios {
  (left, right) = ("AAGCTTCAGGATCCGTTACGATCGGA\n", "CTTCAGGATCCGTTACGATCGGATTC\n")
  with_tool(() => {
    expect run_command("pack - packed", input: "{right}N\n{left}") == CommandResult {}
    expect run_command("unpack packed -").stdout == "{left}{right}N\n"
    expect run_command("pack - packed --ordered", input: "{right}N\n{left}") == CommandResult {}
    expect run_command("unpack packed -").stdout == "{right}N\n{left}"
  })
}

test "--mismatches decides whether a fragment joins" with scenarios {
  // A chain is unpacked from its start, so `left`, which is outvoted, comes first only if it joins.
  (left, right) = ("AAGCTTCAGGATCCGTTACGATCGGA\n", "CTTCAGGATCCGTTACGATCGCCTTC\n")
  given = "{right}{right}{left}"
  with_tool(() => {
    expect run_command("pack - packed --mismatches 2", input: "N\n{given}") == CommandResult {}
    expect run_command("unpack packed -").stdout == "{left}{right}{right}N\n"
    expect run_command("pack - packed --mismatches 1", input: "N\n{given}") == CommandResult {}
    expect run_command("unpack packed -").stdout == "{given}N\n"
  })
}

test "a line that isn't a fragment is refused, and nothing is written" with scenarios {
  with_tool(() => {
    expect run_command("pack - packed", input: "AC\nACgT\n")
      == refused(1, "line 2: column 3 isn't A, C, G, T or N")
    expect run_command("pack - packed", input: ">read1\nACGT\n")
      == refused(1, "line 1: column 1 isn't A, C, G, T or N")
    for length in [65_536, 70_000] {
      expect run_command("pack - packed", input: "A\n{"C".repeat(length)}\n")
        == refused(1, "line 2: a fragment can have at most 65535 letters")
    }

    expect read_file_bytes("packed") is none
  })
}

test "fragments that don't fit in the memory are refused, and nothing is written" with scenarios {
  // Each of these takes 4,097 words, and the first 126 fit in the fixed allowance.
  input = "{"N".repeat(65_535)}\n".repeat(130)
  with_tool(() => {
    expect run_command("pack - packed --memory 100", input: input)
      == refused(1, "line 127: the fragments so far need 33305 bytes each, so raise --memory")
    expect read_file_bytes("packed") is none
  })
}

fn expect_round_trip(options: Str, fragments: [Text]) {
  text = "{fragments.join("\n")}\n"
  with_tool(() => {
    write_file("in", text)
    expect run_command("pack in packed --ordered {options}") == CommandResult {}
    expect run_command("unpack packed -") == CommandResult { stdout: text }
  })
}

test "short fragments that overlap come back on a tight budget" with scenarios {
  expect_round_trip("--memory 33", [
    "TGTACTGTACAGGAACTTATAG",
    "TAAGTTCCTGTACAGTACAACC",
    "GTTGTACTGTACAGGAACTTAT",
    "TATAAGTTCCTGTACAGTACAA",
    "GTTGTACTGTACAGGAACTTAT",
    "TCTATAAGTTCCTGTACAGTAC",
  ])
}

test "noisy copies of one fragment come back on a tight budget" with scenarios {
  expect_round_trip("--memory 65 --mismatches 30", [
    "GGTTGTACTGTACAGGAATTTATAGAATAATTCTAGATGTTCCAAACGAGCCTCCCGATACTATCGAAATATTTC"
      + "CGTAGTAATACGTCTGCCAAAGTAATGCGGTACATACTAGTGTACATCCTTTCCGCCCACTTGCGACTTCTTGGT",
    "GGTTGTACTGTACAGGAACTTATCGAATAATTCTGGATGTTCCAAACGAGTCTCCCGTTAGTATTGAAATATTTT"
      + "CGGGGTTACACGTCTGCCAAAGTAATGCAGTCCATACTAGTGTAGATCCTTTCCGCCCACTTGCCACTTGTTGGT",
    "GGTTATACTCGACAGGAACTTATAGAATAATACTGGATGGTCCAAACGAGCCTCCCGATAGTGTCGAAATATTTC"
      + "GCTAGTTATACGTCTGCGAAAGTAACGCAGTCCATACTAGTGTACATACTCTCCGCCCACTGGCCACTTCTTGGT",
    "GGTCGTACTGTACAGGATCTTATAGAATAATTCTGGGTGTTCCAAACGAGCCTCCCGATAGTATAGAACTATTTC"
      + "CGTAGTTATTAGTCTGCCAAAGTTATGCAGTCCCTACTAGTGTACGTCCTTTCCGCCCACTTGCCACTTCTTGGT",
    "GGCTGTACTGTCCAGGACCTTATTGAATAATACTAGATGTTCCAAACGAGCCTCCCAATAGTATCGAAATAATTC"
      + "CGTAGTTATACGTCTTCCAAAGAAATGAAGCCCATACGAGTGTACATCCTGTCCGCCCACTTGCCACTTCCAGGT",
  ])
}

test "a few fragments come back on a budget of one byte" with scenarios {
  expect_round_trip("--memory 1", [
    "ACGTN",
    "",
    "GGTTGTACTGTACAGGAACTTATAGAATAATTCTGGATGTTCCAAACGAGCCTCCCGATAGTATCGAAATATTTC"
      + "CGTAGTTATACGTCTGCCAAAGTAATGCAGTCCATACTAGTGTACATCCTTTCCGCCCACTTGCCACTTCTTGGT",
  ])
}

test "FASTQ comes back whole, with no option" with scenarios {
  text = [
    "@A00123:45:HG7KMDSXX:1:1101:2044:1000 1:N:0:ATCACG\n",
    "GGTTGTACTGTACAGGAACTTATAGAATAATTCTGG\n+\nFFFFFFFFFFFFFFFFFFFFFFFFFFFFFF:,FF:#\n",
    "@A00123:45:HG7KMDSXX:1:1101:0998:1000 1:N:0:ATCACG\n",
    "ACATCCAGAATTATTCTATAAGTTCCTGTACAGTAC\n+\n@FFFFFFFFFFFFFFFFFFFFFFFFFFFFFFFFFFF\n",
    "@SRR001.3 length=36\nTTGTACTGTACAGGAACTNATAGAATAATTCTGGAT\n",
    "+SRR001.3 length=36\n+IIIIIIIIIIIIIIIII!~~~~~~~~~~~~~~~~~\n",
    "@\n\n+\n\n",
    "@r\u{e9} 18446744073709551616\t007 \nACGT\n+\nACGT\n",
    "@A00123:45:HG7KMDSXX:1:1101:2044:1000 1:N:0:ATCACG\n",
    "GGTTGTACTGTACAGGAACTTATAGAATAATTCTGG\n+\n####################################\n",
  ].join("")
  with_tool(() => {
    write_file("in", text)
    expect run_command("pack in packed") == CommandResult {}
    expect run_command("unpack packed -") == CommandResult { stdout: text }
    expect run_command("unpack packed out") == CommandResult {}
    expect read_file("out") == text
    expect run_command("pack - ordered --ordered", input: text) == CommandResult {}
    expect read_file_bytes("ordered") == saved_archive()
  })
}

test "FASTQ's line endings and byte-order mark aren't data" with scenarios {
  input = "\u{feff}@a/1\r\nACGTN\r\n+a/1\r\nIIII#\r\n@a/2\r\nGG\r\n+\r\n@+"
  with_tool(() => {
    expect run_command("pack - packed --ordered --mismatches 0", input: input) == CommandResult {}
    expect run_command("unpack packed -")
      == CommandResult { stdout: "@a/1\nACGTN\n+a/1\nIIII#\n@a/2\nGG\n+\n@+\n" }
  })
}

test "FASTQ that's malformed or cut off is refused at its first bad line, and nothing is written"
    with scenarios {
  incomplete = "the input ends before this line, so the last record is incomplete"
  with_tool(() => {
    for (input, message) in [
      (
        "@a\nACGT\n+\nIIII\n@b\nACGT\n+\nIII",
        "line 8: there has to be one quality for each letter, and the fragment has 4",
      ),
      ("@a\nACGT\n+\nIIII\n@b\nACGT\n", "line 7: {incomplete}"),
      (
        "@a\nACGT\n+b\nIIII\n@b\nacgt\n+\nIIII\n",
        "line 3: the + has to be alone, or followed by the record's name",
      ),
      ("@a\nACGT\n+\nIIII\n\n", "line 5: a record's first line has to start with @"),
      ("@a\nAC\nGT\n+\nIIII\n", "line 3: a record's third line has to start with +"),
      ("@a\nacgt\n+b\nIIII\n", "line 2: column 1 isn't A, C, G, T or N"),
      ("@a\rb\nA\n+\nI\n", "line 1: column 3 is a CR, which a name can't have"),
      ("@{"a".repeat(65_536)}\nA\n+\nI\n", "line 1: a name can have at most 65535 bytes"),
      ("@a\nAC\n+\nI\u{7f}\n", "line 4: column 2 isn't a quality from ! to ~"),
      ("@a\n\n+\n", "line 4: {incomplete}"),
      ("@", "line 2: {incomplete}"),
    ] {
      expect run_command("pack - -", input: input) == refused(1, message)
      expect run_command("pack - packed", input: input) == refused(1, message)
    }

    expect read_file_bytes("packed") is none
  })
}

test "FASTQ of several chunks gives the same archive as a stream, and its bad line is found"
    with scenarios {
  set_time_limit(120s)
  text = List.filled_by(fastq.max_records + 9, i => "@{i}\nA\n+\nI\n").join("")
    + "@{"x".repeat(65_535)}\r\n\n+\n\n".repeat(17)
  with_tool(() => {
    write_file("in", text)
    expect run_command("pack in packed") == CommandResult {}
    expect run_command("pack - piped", input: text) == CommandResult {}
    expect read_file_bytes("piped") == saved_archive()
    expect run_command("unpack packed out") == CommandResult {}
    expect read_file("out") == text.replace("\r", "")

    write_file("in", "{text}@\nAC-\n")
    expect run_command("pack in packed") == refused(1, "line 32874: column 3 isn't A, C, G, T or N")
  })
}

test "a bad archive leaves the output as it was" with scenarios {
  input = each(reads, fastq_reads)
  with_tool(() => {
    write_file("in", input)
    expect run_command("pack in packed") == CommandResult {}
    bytes = saved_archive()
    write_file("out", "old")
    expect run_command("unpack in out") == refused(1, "this isn't an archive of fragments")
    expect run_command("unpack - out", input: bytes[..bytes.size - 1])
      == refused(1, "the archive is incomplete")
    expect run_command("unpack - out", input: bytes + bytes)
      == refused(1, "there's more data after the end of the archive")
    expect read_file("out") == "old"
  })
}

test "wrong command lines" with scenarios {
  with_tool(() => {
    expect run_command("pack x packed") == refused(2, `"x": no such file or folder`)
    expect run_command("pack in ./in") == refused(2, "the output would replace the input")
    expect run_command("unpack in in") == refused(2, "the output would replace the input")
    expect run_command("pack in packed --mismatches 256").exit_code == 2
    expect run_command("pack in").exit_code == 2
    expect run_command("--help").stdout.contains("usage")
  })
}

test "whatever fails, an archive is the old one or the new one" with scenarios {
  with_tool(() => {
    write_file("packed", "old")
    check_all_or_nothing("pack in packed")
  })
}

test "whatever fails, the unpacked file is the old one or the new one" with scenarios {
  with_tool(() => {
    expect run_command("pack in packed") == CommandResult {}
    write_file("out", "old")
    check_all_or_nothing("unpack packed out")
  })
}

test "a file of several pieces gives the same archive as a stream, and its bad line is found"
    with scenarios {
  set_time_limit(120s)
  text = "{"ACGTTGCAN".repeat(3000)}\r\n\n".repeat(45)
  with_tool(() => {
    write_file("in", text)
    expect run_command("pack in packed --ordered") == CommandResult {}
    expect run_command("pack - piped --ordered", input: text) == CommandResult {}
    expect read_file_bytes("piped") == saved_archive()
    expect run_command("unpack packed out") == CommandResult {}
    expect read_file("out") == text.replace("\r", "")

    write_file("in", "{text}AC-\n")
    expect run_command("pack in packed") == refused(1, "line 91: column 3 isn't A, C, G, T or N")
  })
}

// Every line of `first` and `second` differs, so a read that comes after the change shows.
fn expect_whole_or_refused(first: Str, second: Str) {
  with_tool(() => {
    var refusals = 0
    for operation in 1..100 {
      write_file("in", first)
      write_file("packed", "old")
      (outcome, change) = sim.pause_at_file_operation(
        operation,
        1m,
        () => run_command("pack in packed --ordered"),
        _ => write_file("in", second),
      )

      if outcome == CommandResult {} {
        back = run_command("unpack packed -").stdout
        is_whole = back == first.replace("\r", "") or back == second.replace("\r", "")
        expect is_whole
      } else {
        expect outcome == refused(2, "the input changed while it was being read")
        expect read_file("packed") == "old"
        refusals += 1
      }

      if change is none { break }
      expect operation < 99  // So no operation was left out.
    }

    expect refusals > 0
  })
}

test "whenever a small file changes its size, it's packed whole or refused" with scenarios {
  // Cut to the size of the shorter, the longest ends in half a CR LF, which is a bad letter.
  (first, second) = each(
    ("", "GG\n"),
    ("AC\n", "GGTT\n"),
    ("AC\n", "GG\r\nTT\n"),
    ("GGTT\n", "AC\n"),
    ("GGTT\n", ""),
    ("@a\nA\n+\nI\n", "@b\nC\n+\n#\n@c\nG\n+\n#\n"),
    ("@a\nA\n+\nI\n", "@b\nCC\n+\n##\n"),
    ("@b\nC\n+\n#\n@c\nG\n+\n#\n", "@a\nA\n+\nI\n"),
  )
  expect_whole_or_refused(first, second)
}

test "whenever a file of several pieces changes its size, it's packed whole or refused"
    with scenarios {
  set_time_limit(120s)
  (shorter, longer) = ("{"A".repeat(999)}\n".repeat(270), "{"C".repeat(998)}\n".repeat(280))
  if each(true, false) {
    expect_whole_or_refused(shorter, longer)
  } else {
    expect_whole_or_refused(longer, shorter)
  }
}

fn file_names() -> List<Text> { main_host().edit_disk(disk => disk.files.keys().sorted()) }

test "whenever a signal comes, it ends the run and leaves only an old or a whole output"
    with scenarios {
  (signal, exit_code) = each((SignalKind.int, 130), (SignalKind.term, 143), (SignalKind.hup, 129))
  (command, input) = (each("pack in out", "unpack packed out"), each(reads, fastq_reads))
  with_tool(() => {
    write_file("in", input)
    expect run_command("pack in packed") == CommandResult {}
    expect run_command(command) == CommandResult {}
    (whole, names) = (read_file_bytes("out"), file_names())
    for operation in 1..100 {
      write_file("out", "old")
      process = start_command(command)
      (ended, sent) = sim.pause_at_file_operation(
        operation,
        1m,
        () => process.wait_for_exit(1s),
        _ => process.signal(signal),
      )

      expect file_names() == names
      expect process.stderr() == ""
      if sent is none { break }
      expect ended == exit_code
      expect read_file("out") == "old" or read_file_bytes("out") == whole
      expect operation < 99  // So no operation was left out.
    }
  })
}

test "whichever change to the disk fails, no other file is left" with scenarios {
  (command, input) = (each("pack in out", "unpack packed out"), each(reads, fastq_reads))
  with_tool(() => {
    write_file("in", input)
    expect run_command("pack in packed") == CommandResult {}
    write_file("out", "old")
    names = file_names()
    for passed in 0..20 {
      main_host().edit_disk(disk => { disk.failing_changes = [passed] })
      exit_code = run_command(command).exit_code
      expect file_names() == names
      if passed == 19 { expect exit_code == 0 }  // So no change was left out.
    }
  })
}
