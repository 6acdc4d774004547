// What the command reports where a copy is illegible.
import server/scenarios { write_file }
import ../main { output_of, with_tool, without_pages }
import ./copies { curse, feast, mill, opening, sale, voyage, write_pages }

const grant = """
  Afterwards king Edgar gave them fisheries salt pans and as much shore as any man could wade.
  """

// A book whose first page ends with `ending`, and whose pages from the third on are `rest`.
fn cartulary(ending: Str, rest: [Str]) -> Text {
  var text = """
    [page 1] Here begins the book of the house in the marsh which brother Aldous gathered from old
    charters. {ending}
    [page 2] Seven monks went down river with one bell two psalters and a sack of barley that winter.
    """
  for index, page in rest { text.add(" [page {index + 3}] {page}") }
  text
}

test "words that face an illegible page are uncertain, and not a repeat" with scenarios {
  with_tool(() => {
    write_file("abbey", cartulary(curse, [curse, grant]))
    write_file("harbour", cartulary(curse, ["[illegible 16]", grant]))
    expect output_of("abbey harbour --report") == """
      abbey: 83 words on 4 pages, 100% matched
      harbour: 83 words on 4 pages, 80% matched

      Findings
      1. 16 words unmatched: harbour is illegible
         abbey: 3, words 51–66
         harbour: 3, words 51–66
         “Whoever takes this land from us …”

      Passages
      abbey            harbour          matched  role
      1–2, words 1–50  1–2, words 1–50       50  in order
      3, words 51–66   1, words 18–33        16  parallel
      4, words 67–83   4, words 67–83        17  in order

      Pages of abbey
      page  words  illegible  matched  share
      1        33          0       33   100%
      2        17          0       17   100%
      3        16          0       16   100%
      4        17          0       17   100%

      Pages of harbour
      page  words  illegible  matched  share
      1        33          0       33   100%
      2        17          0       17   100%
      3        16         16        0     0%
      4        17          0       17   100%

      """

    // The legend has one stroke of each role too, but with no title.
    svg = output_of("abbey harbour")
    expect svg.count(">uncertain</text>") == 1 and not svg.contains(">repeated</text>")
    expect svg.contains("class='stroke parallel' d='M50 17l16 16'><title>")
    expect svg.count("class='stroke repeated'") == 1 and not svg.contains("class='repeat'")
  })
}

test "uncertain words make one finding with the unmatched words around them" with scenarios {
  with_tool(() => {
    gift = """
      Lady Godgifu left her mill at Stow to buy candles. {curse}
      Three reeves witnessed her gift beside our north door.
      """
    write_file("abbey", cartulary(curse, [gift, grant]))
    write_file("harbour", cartulary(curse, ["[illegible]", grant]))
    expect without_pages(output_of("harbour abbey --report")) == """
      1. 35 words unmatched: harbour is illegible
         abbey: 3, words 51–85
         harbour: 3, word 51
         “Lady Godgifu left her mill at …”

      Passages
      harbour          abbey            matched  role
      1–2, words 1–50  1–2, words 1–50       50  in order
      1, words 18–33   3, words 61–76        16  parallel
      4, words 52–68   4, words 86–102       17  in order
      """
    expect output_of("harbour abbey --report").contains("3        35          0       16    45%")
    expect output_of("harbour abbey").count("class='mark'") == 1
  })
}

test "the first use of a wording may be the uncertain one" with scenarios {
  with_tool(() => {
    write_file("abbey", cartulary(curse, [curse, grant]))
    write_file("harbour", cartulary("[illegible 16]", [curse, grant]))
    expect without_pages(output_of("abbey harbour --report")) == """
      1. 16 words unmatched: harbour is illegible
         abbey: 1, words 18–33
         harbour: 1, words 18–33
         “Whoever takes this land from us …”

      Passages
      abbey             harbour           matched  role
      1, words 1–17     1, words 1–17          17  in order
      2–4, words 34–83  2–4, words 34–83       50  in order
      1, words 18–33    3, words 51–66         16  parallel
      """
  })
}

test "damage within a gap of their place makes words uncertain" with scenarios {
  with_tool(() => {
    write_file("abbey", cartulary(curse, [curse, grant]))
    write_file("harbour", cartulary(curse, [grant.replace("shore", "[illegible]")]))
    expect without_pages(output_of("abbey harbour --report")) == """
      1. 16 words unmatched: harbour is illegible
         abbey: 3, words 51–66
         harbour: 2, after word 50
         “Whoever takes this land from us …”

      Passages
      abbey            harbour          matched  role
      1–2, words 1–50  1–2, words 1–50       50  in order
      3, words 51–66   1, words 18–33        16  parallel
      4, words 67–83   3, words 51–67        16  in order
      """
  })
}

test "damage further off, or in the wording that's repeated, leaves a repeat" with scenarios {
  with_tool(() => {
    finding = """
      1. abbey repeats 16 words
         abbey: 3, words 51–66
         harbour: 1, words 18–33
         “Whoever takes this land from us …”
      """
    write_file("abbey", cartulary(curse, [curse, grant]))
    write_file("harbour", cartulary(curse, [grant.replace("shore as", "shore [illegible]")]))
    expect without_pages(output_of("abbey harbour --report")) == """
      {finding}

      Passages
      abbey            harbour          matched  role
      1–2, words 1–50  1–2, words 1–50       50  in order
      3, words 51–66   1, words 18–33        16  repeated
      4, words 67–83   3, words 51–67        16  in order
      """

    write_file("harbour", cartulary(curse.replace("him", "[illegible]"), [grant]))
    expect without_pages(output_of("abbey harbour --report")) == """
      {finding}

      Passages
      abbey            harbour          matched  role
      1–2, words 1–50  1–2, words 1–50       49  in order
      3, words 51–66   1, words 18–33        15  repeated
      4, words 67–83   3, words 51–67        17  in order
      """
  })
}

test "a cut with an echo is uncertain beside damage" with scenarios {
  with_tool(() => {
    write_pages("abbey", [opening, voyage, feast])
    write_pages("harbour", [opening.replace("old", "[illegible]"), feast])
    expect without_pages(output_of("abbey harbour --report")) == """
      1. 20 words unmatched: harbour is illegible
         abbey: 2, words 22–41
         harbour: 1, after word 21
         “Seven monks went down river with …”

      Passages
      abbey           harbour         matched  role
      1, words 1–21   1, words 1–21        20  in order
      3, words 42–66  2, words 22–46       25  in order
      """
  })
}

test "two pages that share wording are uncertain, if each copy has lost one" with scenarios {
  with_tool(() => {
    second = "{mill} {curse} Wulfric wrote these lines."
    fourth = "{sale} {curse} Bishop Osmund set his seal below."
    write_pages("abbey", [opening, second, voyage, "[illegible 37]", feast])
    write_pages("harbour", [opening, "[illegible 34]", voyage, fourth, feast])
    expect output_of("abbey harbour --report") == """
      abbey: 137 words on 5 pages, 59% matched
      harbour: 137 words on 5 pages, 59% matched

      Findings
      1. 37 words unmatched: abbey is illegible
         harbour: 4, words 76–112
         abbey: 4, words 76–112
         “Earl Morcar sold nine hides near …”
      2. 34 words unmatched: harbour is illegible
         abbey: 2, words 22–55
         harbour: 2, words 22–55
         “Lady Godgifu left her mill by …”

      Passages
      abbey             harbour           matched  role
      1, words 1–21     1, words 1–21          21  in order
      3, words 56–75    3, words 56–75         20  in order
      2, words 36–51    4, words 91–106        16  parallel
      5, words 113–137  5, words 113–137       25  in order

      Pages of abbey
      page  words  illegible  matched  share
      1        21          0       21   100%
      2        34          0       16    47%
      3        20          0       20   100%
      4        37         37        0     0%
      5        25          0       25   100%

      Pages of harbour
      page  words  illegible  matched  share
      1        21          0       21   100%
      2        34         34        0     0%
      3        20          0       20   100%
      4        37          0       16    43%
      5        25          0       25   100%

      """
  })
}

test "wording that two lost pages share isn't in order, though they're neighbors" with scenarios {
  with_tool(() => {
    second = """
      Lady Godgifu left her mill by Stow bridge. No reeve shall take toll or tithe within these
      bounds while water runs and grass grows upon the earth. Wulfric wrote these lines.
      """
    third = """
      Earl Morcar sold nine hides near Ely. No reeve shall take toll or tithe within these bounds,
      whether he comes for sheriff, queen, alderman, bishop or anyone else who rides armed, while
      water runs and grass grows upon the earth. Osmund agreed.
      """
    write_pages("abbey", [opening, second, "[illegible 42]", feast])
    write_pages("harbour", [opening, "[illegible 31]", third, feast])
    expect without_pages(output_of("harbour abbey --report")) == """
      1. 42 words unmatched: abbey is illegible
         harbour: 3, words 53–94
         abbey: 2–3, words 22–94
         “Earl Morcar sold nine hides near …”
      2. 31 words unmatched: harbour is illegible
         abbey: 2, words 22–52
         harbour: 2–3, words 22–94
         “Lady Godgifu left her mill by …”

      Passages
      harbour          abbey            matched  role
      1, words 1–21    1, words 1–21         21  in order
      3, words 60–69   2, words 30–39        10  parallel
      3, words 84–92   2, words 40–48         9  parallel
      4, words 95–119  4, words 95–119       25  in order
      """
  })
}
