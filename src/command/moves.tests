// What the command reports where the copies have the same words in different places.
import server/scenarios { write_file }
import ../main { output_of, with_tool, without_pages }
import ./copies { curse, feast, mill, numbered, opening, sale, voyage, write_copies, write_pages }

fn sentence(first: Int) -> Text {
  "{numbered(first, first + 9)} of the {numbered(first + 9, first + 18)}"
}

fn entry(tenant: Str, rent: Str) -> Text {
  "{tenant} holds one tenement of the lord abbot by the yearly rent of {rent}. "
}

// Harbour has the second entry further down, and gives its tenant as `name`.
fn write_rolls(name: Str) {
  (first, third) = (entry("Alan Fox", "four hens"), entry("Hugh Reed", "two geese"))
  middle = entry("Joan Pike", "nine eels")
    + entry("Ralph Dunn", "ten pence")
    + entry("Emma Cole", "three capons")
  last = entry("Simon Hart", "five loaves")
  write_pages("abbey", [
    opening,
    first + entry("Maud Webb", "six eggs") + third,
    middle + last,
    feast,
  ])
  write_pages("harbour", [opening, first + third, middle + entry(name, "six eggs") + last, feast])
}

test "a move with a small flaw at each seam is still a move" with scenarios {
  with_tool(() => {
    write_pages("abbey", [opening, curse, "{voyage} {mill} [illegible]", feast])
    write_pages("harbour", ["{opening} [illegible]", "{voyage} {mill}", curse, feast])
    expect without_pages(output_of("abbey harbour --report")) == """
      1. 16 words moved
         harbour: 3, words 57–72
         abbey: 2, words 22–37
         “Whoever takes this land from us …”

      Passages
      abbey           harbour         matched  role
      1, words 1–21   1, words 1–21        21  in order
      3, words 38–71  2, words 23–56       34  in order
      2, words 22–37  3, words 57–72       16  moved
      4, words 73–97  4, words 73–97       25  in order
      """
  })
}

test "a moved line has its whole count, though it ends with the word that stood before it"
    with scenarios {
  with_tool(() => {
    line = "{numbered(1000, 1012)} amen"
    write_copies(
      [numbered(0, 100), "amen", line, numbered(100, 400)],
      [numbered(0, 100), "amen", numbered(100, 300), line, numbered(300, 400)],
    )
    expect output_of("A.txt B.txt --report") == """
      A: 414 words on 1 page, 100% matched
      B: 414 words on 1 page, 100% matched

      Findings
      1. 13 words moved
         A: 1, words 102–114
         B: 1, words 302–314
         “w1000 w1001 w1002 w1003 w1004 w1005 …”

      Passages
      A                 B                 matched  role
      1, words 1–101    1, words 1–101        101  in order
      1, words 114–314  1, words 101–301      201  in order
      1, words 102–114  1, words 302–314       13  moved
      1, words 315–414  1, words 315–414      100  in order

      Pages of A
      page  words  illegible  matched  share
      1       414          0      414   100%

      Pages of B
      page  words  illegible  matched  share
      1       414          0      414   100%

      """
  })
}

test "two sentences that share a phrase and have changed places are two moves" with scenarios {
  with_tool(() => {
    write_copies(
      [numbered(0, 100), sentence(1000), numbered(100, 200), sentence(2000), numbered(200, 300)],
      [numbered(0, 100), sentence(2000), numbered(100, 200), sentence(1000), numbered(200, 300)],
    )
    expect output_of("A.txt B.txt --report") == """
      A: 340 words on 1 page, 100% matched
      B: 340 words on 1 page, 100% matched

      Findings
      1. 20 words moved
         A: 1, words 101–120
         B: 1, words 221–240
         “w1000 w1001 w1002 w1003 w1004 w1005 …”
      2. 20 words moved
         A: 1, words 221–240
         B: 1, words 101–120
         “w2000 w2001 w2002 w2003 w2004 w2005 …”

      Passages
      A                 B                 matched  role
      1, words 1–100    1, words 1–100        100  in order
      1, words 101–120  1, words 221–240       20  moved
      1, words 121–220  1, words 121–220      100  in order
      1, words 221–240  1, words 101–120       20  moved
      1, words 241–340  1, words 241–340      100  in order

      Pages of A
      page  words  illegible  matched  share
      1       340          0      340   100%

      Pages of B
      page  words  illegible  matched  share
      1       340          0      340   100%

      """
  })
}

test "a sentence has moved, though a new one in its place shares a phrase" with scenarios {
  with_tool(() => {
    write_copies(
      [numbered(0, 100), sentence(1000), numbered(100, 300)],
      [numbered(0, 100), sentence(2000), numbered(100, 200), sentence(1000), numbered(200, 300)],
    )
    expect output_of("A.txt B.txt --report") == """
      A: 320 words on 1 page, 100% matched
      B: 340 words on 1 page, 94% matched

      Findings
      1. 20 words moved
         A: 1, words 101–120
         B: 1, words 221–240
         “w1000 w1001 w1002 w1003 w1004 w1005 …”
      2. A omits 20 words
         B: 1, words 101–120
         A: 1, after word 100
         “w2000 w2001 w2002 w2003 w2004 w2005 …”

      Passages
      A                 B                 matched  role
      1, words 1–100    1, words 1–100        100  in order
      1, words 101–120  1, words 221–240       20  moved
      1, words 121–220  1, words 121–220      100  in order
      1, words 221–320  1, words 241–340      100  in order

      Pages of A
      page  words  illegible  matched  share
      1       320          0      320   100%

      Pages of B
      page  words  illegible  matched  share
      1       340          0      320    94%

      """
  })
}

test "two leaves that share a phrase and have changed places are each one move" with scenarios {
  with_tool(() => {
    first = [numbered(1000, 1010), numbered(9000, 9010), numbered(1010, 1190)].join(" ")
    second = [numbered(2000, 2170), numbered(9000, 9010), numbered(2170, 2190)].join(" ")
    write_copies(
      [numbered(0, 500), first, numbered(500, 900), second, numbered(900, 1000)],
      [numbered(0, 500), second, numbered(500, 900), first, numbered(900, 1000)],
    )
    expect output_of("A.txt B.txt --report") == """
      A: 1,400 words on 1 page, 100% matched
      B: 1,400 words on 1 page, 100% matched

      Findings
      1. 200 words moved
         A: 1, words 501–700
         B: 1, words 1101–1300
         “w1000 w1001 w1002 w1003 w1004 w1005 …”
      2. 200 words moved
         A: 1, words 1101–1300
         B: 1, words 501–700
         “w2000 w2001 w2002 w2003 w2004 w2005 …”

      Passages
      A                   B                   matched  role
      1, words 1–500      1, words 1–500          500  in order
      1, words 501–700    1, words 1101–1300      200  moved
      1, words 511–520    1, words 671–680         10  parallel
      1, words 701–1100   1, words 701–1100       400  in order
      1, words 1101–1300  1, words 501–700        200  moved
      1, words 1271–1280  1, words 1111–1120       10  parallel
      1, words 1301–1400  1, words 1301–1400      100  in order

      Pages of A
      page  words  illegible  matched  share
      1      1400          0     1400   100%

      Pages of B
      page  words  illegible  matched  share
      1      1400          0     1400   100%

      """
  })
}

test "an entry that has changed places is a move, with no stroke" with scenarios {
  with_tool(() => {
    write_rolls("Maud Webb")
    expect output_of("abbey harbour --report") == """
      abbey: 158 words on 4 pages, 89% matched
      harbour: 158 words on 4 pages, 89% matched

      Findings
      1. 16 words moved
         harbour: 3, words 102–117
         abbey: 2, words 38–53
         “Maud Webb holds one tenement of …”

      Passages
      abbey               harbour             matched  role
      1–2, words 1–37     1–2, words 1–37          37  in order
      2–3, words 54–117   2–3, words 38–101        64  in order
      3–4, words 118–158  3–4, words 118–158       41  in order

      Pages of abbey
      page  words  illegible  matched  share
      1        21          0       21   100%
      2        48          0       32    66%
      3        64          0       64   100%
      4        25          0       25   100%

      Pages of harbour
      page  words  illegible  matched  share
      1        21          0       21   100%
      2        32          0       32   100%
      3        80          0       64    80%
      4        25          0       25   100%

      """

    svg = output_of("abbey harbour")
    expect svg.count(">moved</text>") == 1 and not svg.contains("omit")
  })
}

test "a moved entry may be spelled otherwise, if the list says so" with scenarios {
  with_tool(() => {
    write_rolls("Mahaut Webb")
    write_file("list", "maud, mahaut\n")
    expect without_pages(output_of("harbour abbey -s list --report")) == """
      1. 16 words moved
         harbour: 3, words 102–117
         abbey: 2, words 38–53
         “Mahaut Webb holds one tenement of …”

      Passages
      harbour             abbey               matched  role
      1–2, words 1–37     1–2, words 1–37          37  in order
      2–3, words 38–101   2–3, words 54–117        64  in order
      3–4, words 118–158  3–4, words 118–158       41  in order
      """
    expect without_pages(output_of("harbour abbey --report")).count("omits 16 words") == 2
  })
}

test "a stock formula that has moved by itself is two omissions" with scenarios {
  with_tool(() => {
    blessing = "In the name of the Father and of the Son and of the Holy Ghost amen."
    seal = "Bishop Osmund set his seal below while Wulfric wrote these lines on calf skin."
    (first, third) = ("{blessing} {opening}", "{blessing} {mill}")
    (fifth, sixth) = ("{blessing} {seal}", "{blessing} {feast}")
    write_pages("abbey", [first, "{blessing} {voyage}", third, sale, fifth, sixth])
    write_pages("harbour", [first, voyage, third, "{blessing} {sale}", fifth, sixth])
    expect without_pages(output_of("abbey harbour --report")) == """
      1. harbour omits 16 words
         abbey: 2, words 38–53
         harbour: 1, after word 37
         “In the name of the Father …”
      2. abbey omits 16 words
         harbour: 4, words 88–103
         abbey: 3, after word 103
         “In the name of the Father …”

      Passages
      abbey               harbour             matched  role
      1, words 1–37       1, words 1–37            37  in order
      2–3, words 54–103   2–3, words 38–87         50  in order
      4–6, words 104–189  4–6, words 104–189       86  in order
      """
  })
}

test "a move with a long cut inside it is one finding, which doesn't count the cut" with scenarios {
  with_tool(() => {
    write_copies([numbered(0, 160)], [numbered(70, 160), numbered(0, 20), numbered(40, 70)])
    expect output_of("A.txt B.txt --report") == """
      A: 160 words on 1 page, 87% matched
      B: 140 words on 1 page, 100% matched

      Findings
      1. 50 words moved
         A: 1, words 1–20; 1, words 41–70
         B: 1, words 91–140
         “w0 w1 w2 w3 w4 w5 …”
      2. B omits 20 words
         A: 1, words 21–40
         B: 1, after word 110
         “w20 w21 w22 w23 w24 w25 …”

      Passages
      A                B                 matched  role
      1, words 1–20    1, words 91–110        20  moved
      1, words 41–70   1, words 111–140       30  moved
      1, words 71–160  1, words 1–90          90  in order

      Pages of A
      page  words  illegible  matched  share
      1       160          0      140    87%

      Pages of B
      page  words  illegible  matched  share
      1       140          0      140   100%

      """
  })
}

test "a move is listed first in the copy whose words sort first" with scenarios {
  with_tool(() => {
    write_copies(
      [numbered(0, 30), numbered(500, 513), numbered(30, 90)],
      [numbered(0, 70), numbered(500, 513), numbered(70, 90)],
    )
    expect output_of("A.txt B.txt --report") == """
      A: 103 words on 1 page, 100% matched
      B: 103 words on 1 page, 100% matched

      Findings
      1. 13 words moved
         B: 1, words 71–83
         A: 1, words 31–43
         “w500 w501 w502 w503 w504 w505 …”

      Passages
      A                B                matched  role
      1, words 1–30    1, words 1–30         30  in order
      1, words 44–83   1, words 31–70        40  in order
      1, words 31–43   1, words 71–83        13  moved
      1, words 84–103  1, words 84–103       20  in order

      Pages of A
      page  words  illegible  matched  share
      1       103          0      103   100%

      Pages of B
      page  words  illegible  matched  share
      1       103          0      103   100%

      """
  })
}

test "a line with too few words for a passage has still moved" with scenarios {
  with_tool(() => {
    write_copies(
      [numbered(0, 30), numbered(500, 515), numbered(30, 90)],
      [numbered(0, 70), numbered(500, 515), numbered(70, 90)],
    )
    expect output_of("A.txt B.txt --min-words 16 --report") == """
      A: 105 words on 1 page, 85% matched
      B: 105 words on 1 page, 85% matched

      Findings
      1. 15 words moved
         B: 1, words 71–85
         A: 1, words 31–45
         “w500 w501 w502 w503 w504 w505 …”

      Passages
      A                B                matched  role
      1, words 1–30    1, words 1–30         30  in order
      1, words 46–85   1, words 31–70        40  in order
      1, words 86–105  1, words 86–105       20  in order

      Pages of A
      page  words  illegible  matched  share
      1       105          0       90    85%

      Pages of B
      page  words  illegible  matched  share
      1       105          0       90    85%

      """
  })
}
