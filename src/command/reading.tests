// How a table's rows and cells are read.
import server/scenarios
import ../main { comove, prints, stops }

with scenarios

test "a byte-order mark, empty lines, spaces and quotes don't change a table" {
  input = "\u{feff}x||x\r\n\r\n 1 |2|?\r\n2|\"4\"|7\r\n\r\n3|#N/A|5\r\n4|9|6\r\n5|1e1|1"
  expected = """
    column,with,shared,score
    x#1,#2,4,0.992710864
    x#1,x#3,4,-0.834497179
    #2,x#3,3,-0.741935484

    """

  expect comove("--min-shared 3 --print pairs", input) == prints(expected)
}

test "a nan with a sign is a missing cell, and no other marker takes one" {
  (input, pairs) = each(
    ("a,b\n1,2\n2,-nan\n3,6\n4,8\n", "a,b,3,1.000000000\n"),
    (
      "a,b,c,d\n1,2,+NaN,1\n2,-nan,7,-NA\n3,6,4,3\n4,8,5,4\n5,9,\" -NAN \",5\n6,13,1,6\n",
      "a,b,5,0.985069270\na,c,4,-0.917346069\nb,c,3,-0.866025404\n",
    ),
  )

  expect comove("--min-shared 3 --print pairs", input)
    == prints("column,with,shared,score\n{pairs}")
}

test "ids that differ only after 16 digits count as constant" {
  input = """
    n,id
    0,1700000000000000000
    1,1700000000000000001
    2,1700000000000000002
    3,1700000000000000003
    4,1700000000000000004
    5,1700000000000000005
    6,1700000000000000006
    7,1700000000000000007
    8,1700000000000000008
    9,1700000000000000009
    """

  expected = """
    column,with,shared,score
    n,id,10,

    """

  expect comove("--print pairs", input) == prints(expected)
}

test "a table of nothing but line endings is empty" {
  expect comove("", "\n\r\n") == stops(1, ["the table is empty"])
}

test "a ditto mark in a tab-separated table is damage, on its own line" {
  (options, input, line) = each(
    ("", "site\ta\tb\nAyr\t1\t1\n\"\t2\t9\n\"\t3\t3\nUig\t4\t4\n", 3),
    (
      "--separator tab",
      "a\tb\tsite\r\n1\t1\tAyr\r\n5\t2\tUig\r\n2\t9\t\"\r\n3\t3\t\"\r\n4\t4\tEly\r\n",
      4,
    ),
    ("", "a\t\"\t\"\n1\t2\n", 1),
    ("", "site\ta\tb\n\"Ayr\nquay\"\t1\t\"\nUig\t2\t\"\n", 3),

    // Commas split this header into more cells, but it's still read with tabs.
    ("", "a, b, c\td\n\n\"\t1\n\"\t2\n", 3),
  )

  damage = "an unquoted cell contains a quote, on line {line}"
    + " (put the whole cell in quotes, and double any quote inside it)"
  expect comove("--min-shared 3 --print pairs {options}", input) == stops(1, [damage])
}

test "other quotes aren't taken for ditto marks" {
  input = each(
    "site\ta\tb\n\"Ayr\tnorth\nquay\"\t1\t1\n\"\"\"\"\t2\t9\n\"\"\t3\t3\n\"Uig\"\t4\t4\n",
    "site\ta\tb\n\"Ayr\"\"\t\"\t1\t1\n\"\"\"\n\"\t2\t9\n\" \t\"\t3\t3\n\"\rUig\"\t4\t4\n",
    "site,a,b\n\"\tAyr\",1,1\n\"\nEly\",2,9\n\",\",3,3\nUig,4,4\n",
  )

  expect comove("--min-shared 3 --print pairs", input)
    == prints("column,with,shared,score\na,b,4,0.113796486\n")
}
