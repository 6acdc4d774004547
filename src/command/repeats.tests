// What the command reports where a copy has some words once more than the other.
import server/scenarios
import ../main { output_of, with_tool, without_pages }
import ./copies { curse, feast, numbered, opening, voyage, write_copies, write_pages }

fn write_cut_with_repeat(in_its_place: [Str]) {
  first = "{opening} {curse}"
  write_pages("abbey", [first, voyage, "So says Wulfric: {curse} Amen, amen, fiat.", feast])
  write_pages("harbour", [first[..], voyage] + in_its_place + [feast])
}

test "a doubled sentence with an echo is a repeat" with scenarios {
  with_tool(() => {
    write_pages("abbey", [opening, "{voyage} {voyage}", feast])
    write_pages("harbour", [opening, voyage, feast])
    expect without_pages(output_of("abbey harbour --report")) == """
      1. abbey repeats 20 words
         abbey: 2, words 22–41
         harbour: 2, words 22–41
         “Seven monks went down river with …”

      Passages
      abbey             harbour           matched  role
      1–2, words 1–41   1–2, words 1–41        41  in order
      2–3, words 42–86  2–3, words 22–66       45  in order
      """
  })
}

test "a formula that's copied twice is a repeat, though that makes it stock" with scenarios {
  with_tool(() => {
    formula = numbered(900, 920)
    leaves = List.filled_by(4, at => "{numbered(100 * at, 100 * at + 100)} {formula}")
      + [numbered(400, 500)]
    write_copies(leaves, leaves[..2] + [formula] + leaves[2..])
    expect output_of("A.txt B.txt --report") == """
      A: 580 words on 1 page, 100% matched
      B: 600 words on 1 page, 100% matched

      Findings
      1. B repeats 20 words
         B: 1, words 221–240
         A: 1, words 221–240
         “w900 w901 w902 w903 w904 w905 …”

      Passages
      A                 B                 matched  role
      1, words 1–240    1, words 1–240        240  in order
      1, words 221–580  1, words 241–600      360  in order

      Pages of A
      page  words  illegible  matched  share
      1       580          0      580   100%

      Pages of B
      page  words  illegible  matched  share
      1       600          0      600   100%

      """
  })
}

test "a leaf that's copied five times running is a repeat" with scenarios {
  with_tool(() => {
    write_copies(
      [numbered(0, 400)],
      [numbered(0, 140)] + List.filled(5, numbered(140, 200)) + [numbered(200, 400)],
    )
    expect output_of("A.txt B.txt --report") == """
      A: 400 words on 1 page, 100% matched
      B: 640 words on 1 page, 71% matched

      Findings
      1. B repeats 240 words
         B: 1, words 141–380
         A: 1, words 141–200
         “w140 w141 w142 w143 w144 w145 …”

      Passages
      A                 B                 matched  role
      1, words 1–200    1, words 1–200        200  in order
      1, words 141–400  1, words 381–640      260  in order

      Pages of A
      page  words  illegible  matched  share
      1       400          0      400   100%

      Pages of B
      page  words  illegible  matched  share
      1       640          0      460    71%

      """
  })
}

test "a cut that's mostly a repeat gives both counts" with scenarios {
  with_tool(() => {
    write_cut_with_repeat([])
    expect without_pages(output_of("abbey harbour --report")) == """
      1. abbey repeats 16 words, of 22 that harbour lacks
         abbey: 3, words 61–76
         harbour: 1, words 22–37
         “Whoever takes this land from us …”

      Passages
      abbey            harbour          matched  role
      1–2, words 1–57  1–2, words 1–57       57  in order
      3, words 61–76   1, words 22–37        16  repeated
      4, words 80–104  3, words 58–82        25  in order
      """

    svg = output_of("abbey harbour")
    expect svg.contains(">abbey repeats 16 words, of 22 that harbour lacks</text>")
    expect svg.contains("<title>abbey repeats 16 words, of 22 that harbour lacks</title>")
  })
}

test "a repeat has one count if the other copy has other words there" with scenarios {
  with_tool(() => {
    write_cut_with_repeat(["Nothing more was done that year."])
    expect without_pages(output_of("abbey harbour --report")) == """
      1. abbey repeats 16 words
         abbey: 3, words 61–76
         harbour: 1, words 22–37
         “Whoever takes this land from us …”

      Passages
      abbey            harbour          matched  role
      1–2, words 1–57  1–2, words 1–57       57  in order
      3, words 61–76   1, words 22–37        16  repeated
      4, words 80–104  4, words 64–88        25  in order
      """
  })
}
