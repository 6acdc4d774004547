// These tests run the real main on a simulated machine, to try its options, files and exit codes.
// Those in command/ use the same helpers to try what it finds, with a file for each subject.
import server/scenarios { CommandResult, read_file, run_command, start_command, write_file }
import ./command/copies { numbered, write_copies }

pub const long = """
  [page 1r] In that year the king rode north with a great host,
  [page 1v] and burned every barn between the two rivers, so that no bread
  was baked there until autumn. [page 2r] Then he went home again by sea before winter came.
  """

pub const short = """
  [page 7] In that yere the kyng rode north with a grete host.
  Then he went home again by sea before winter came [illegible 2] [page 8]
  """

const spelling_list = "year, yere\nking, kyng\ngreat, grete\n"

// Plays a scene on a machine that has long.txt, short.txt and a list of spellings.
pub fn with_tool(scene: fn()) {
  files = [("long.txt", long), ("short.txt", short), ("list", spelling_list)]
  scenarios.run(main, autostart: false, files: files.map(x => (x.0, x.1.bytes)), scene)
}

// What a run prints, which has to succeed.
pub fn output_of(arguments: Str) -> Text {
  result = run_command(arguments)
  expect result.exit_code == 0 and result.stderr == ""
  result.stdout
}

// The findings and the passages of a report, without its page counts.
pub fn without_pages(report: Str) -> Text {
  (_, some(rest)) = report.cut_text("\nFindings\n") else panic("no findings")
  rest.cut_text("\n\nPages of").0
}

pub fn refusal(exit_code: u8, message: Str) -> CommandResult {
  CommandResult { exit_code, stderr: "dotplot: {message}\n" }
}

test "the report gives exact positions" with scenarios {
  with_tool(() => {
    write_file("short.txt", short.replace("[illegible 2]", ""))
    expect output_of("long.txt short.txt -s list --report") == """
      long: 38 words on 3 pages, 55% matched
      short: 21 words on 2 pages, 100% matched

      Findings
      1. short omits 17 words
         long: 1v, words 12–28
         short: 7, after word 11
         “and burned every barn between the …”

      Passages
      long             short           matched  role
      1r, words 1–11   7, words 1–11        11  in order
      2r, words 29–38  7, words 12–21       10  in order

      Pages of long
      page  words  illegible  matched  share
      1r       11          0       11   100%
      1v       17          0        0     0%
      2r       10          0       10   100%

      Pages of short
      page  words  illegible  matched  share
      7        21          0       21   100%
      8         0          0        0      -

      """
  })
}

test "the options change what's found" with scenarios {
  with_tool(() => {
    expect output_of("long.txt short.txt -s list --report")
      .contains("words unmatched: short is illegible")
    expect output_of("long.txt short.txt -s list --gap 9 --report").contains("short omits 17 words")
    expect output_of("long.txt short.txt -s list --gap 17 --report").contains("Findings\nnone")
    expect output_of("long.txt short.txt --report").contains("3 pages, 26% matched")
    expect output_of("long.txt short.txt --min-words 11 --report").contains("Passages\nnone")
    write_file("twice", long + long)
    expect output_of("long.txt twice --report").contains("twice repeats 38 words")
    expect output_of("long.txt twice --stock 1 --report").contains("Passages\nnone")
  })
}

test "a name keeps as much of its file's as it needs" with scenarios {
  with_tool(() => {
    write_file("long.old", short)
    expect output_of("long.txt long.old --report").contains("Pages of long.old")
    write_file("Gg.4.27", short)
    expect output_of("long.txt Gg.4.27 --report").contains("Pages of Gg.4.27")
  })
}

test "--out saves what would be printed, but never over an input" with scenarios {
  with_tool(() => {
    expect run_command("long.txt short.txt -o saved") == CommandResult {}
    expect read_file("saved") == output_of("long.txt short.txt")
    for input in ["long.txt", "./short.txt", "list"] {
      expect run_command("long.txt short.txt -s list -o {input}")
        == refusal(2, "{input}: --out would overwrite an input")
    }

    expect run_command("long.txt short.txt -o nowhere/saved").exit_code == 3
  })
}

test "bad input is refused, with its place" with scenarios {
  with_tool(() => {
    expect run_command("long.txt x") == refusal(2, "x: no such file or folder")
    write_file("x", "[page 1]")
    expect run_command("long.txt x") == refusal(2, "x: there are no words in it")
    write_file("x", "one\ntwo ]")
    expect run_command("x long.txt") == refusal(2, "x:2: this ] closes no marker")
    write_file("x", "king kyng")
    expect run_command("long.txt short.txt -s x") == refusal(2, "x:1: \"king kyng\" isn't one word")
    expect run_command("long.txt short.txt --gap 0").exit_code == 2
  })
}

test "a reader that goes away ends the tool with 141" with scenarios {
  with_tool(() => {
    process = start_command("long.txt short.txt")
    process.close_output()
    expect process.wait_for_exit(1m) == 141
  })
}

test "notes and brackets are passed over, and a word is on the page where it starts"
    with scenarios {
  with_tool(() => {
    write_file(
      "A.txt",
      """
        Here begins the [note in red] book of our house in the marsh, which bro-
        [page 1r]
        ther Aldous gathered from old char(ter)s
        [page 1v]
        [page 2r]
        after the great flood.
        """,
    )
    write_file(
      "B.txt",
      """
        [page 1]
        here begins the book of our house in the marsh which brother Aldous gathered from old
        charters after the great flood [...]
        """,
    )
    expect output_of("A.txt B.txt --report") == """
      A: 21 words on 4 pages, 100% matched
      B: 22 words on 1 page, 95% matched

      Findings
      none

      Passages
      A                          B              matched  role
      unnumbered–2r, words 1–21  1, words 1–21       21  in order

      Pages of A
      page        words  illegible  matched  share
      unnumbered     12          0       12   100%
      1r              5          0        5   100%
      1v              0          0        0      -
      2r              4          0        4   100%

      Pages of B
      page  words  illegible  matched  share
      1        22          1       21    95%

      """
  })
}

test "a misspelled marker is refused, with its line" with scenarios {
  with_tool(() => {
    write_copies([numbered(0, 60)], [numbered(0, 20), "\n[ilegible 20]\n", numbered(40, 60)])
    expect run_command("A.txt B.txt --report")
      == refusal(2, "B.txt:3: expected [page NAME], [illegible], [illegible COUNT] or [note TEXT]")
  })
}
