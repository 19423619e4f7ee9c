// Each method's scores, as `--print pairs` gives them.
import server/scenarios { run_command, write_file }
import ../main { comove, prints, with_tool }

with scenarios

test "every pair, as CSV" {
  input = "a,\"b,c\",d\n1,1,\n2,3,5\n3,2,6\n"
  expected = """
    column,with,shared,score
    a,"b,c",3,0.500000000
    a,d,2,
    "b,c",d,2,

    """

  expect comove("--min-shared 3 --print pairs", input) == prints(expected)
}

test "a row of totals counts in every pair that shares it" {
  input = """
    units,price,sales,open
    8,9.6,67.24,1
    19,10.2,186.57,1
    18,10.0,166.67,1
    5,,42.72,1
    12,10.3,122.92,1
    30,9.8,284.46,1
    20,8.9,196.06,1
    16,8.1,151.57,1
    21,10.6,202.0,1
    19,9.4,174.21,1
    3,10.2,30.93,1
    20,10.6,196.62,1
    900000000,,8550000000.25,50000000
    """

  expected = """
    column,with,shared,score
    units,price,11,-0.027640439
    units,sales,13,1.000000000
    units,open,13,1.000000000
    price,sales,11,-0.000743539
    price,open,11,
    sales,open,13,1.000000000

    """

  with_tool(() => {
    write_file("shop.csv", input)
    expect run_command("--print pairs shop.csv") == prints(expected)
  })
}

test "two columns' outliers may be in the same row or in different ones" {
  input = """
    a,b,c,d
    5000,3,,2
    2,-7000,4,
    3,1,1,5
    1,4,2,3
    4,2,6,1
    6,5,3,8
    5,7,900,700
    """

  expected = """
    column,with,shared,score
    a,b,7,0.166906011
    a,c,6,0.393897436
    a,d,6,-0.202803097
    b,c,6,0.199475665
    b,d,6,0.758505930
    c,d,5,0.999934561

    """

  expect comove("--min-shared 3 --print pairs", input) == prints(expected)
}

test "values tie in rank only if they're the same number" {
  input = """
    step,tied,close
    1,0,1
    2,-0,1.0000000000000002
    3,1,1.0000000000000004
    4,1.0,1e300
    5,1e0,1e-300
    6,2,-1.7e308
    """

  expected = """
    column,with,shared,score
    step,tied,6,0.925820100
    step,close,6,-0.428571429
    tied,close,6,-0.308606700

    """

  expect comove("--method spearman --min-shared 3 --print pairs", input) == prints(expected)
}

test "each pair is ranked on just the rows that it shares" {
  input = """
    a,b,c,flat
    10,1,5,4
    20,,6,2
    30,,7,1
    40,,8,3
    50,3,100,4
    60,2,,4
    70,9,,4
    80,,9,5
    """

  expected = """
    column,with,shared,score
    a,b,4,0.800000000
    a,c,6,0.942857143
    a,flat,8,0.646866519
    b,c,2,
    b,flat,4,
    c,flat,6,0.405839725

    """

  expect comove("--method spearman --min-shared 3 --print pairs", input) == prints(expected)
}

test "both measures give the weaker score, or 0 if they disagree" {
  input = """
    up,down,fees,tips,loss
    1,9,0,0,-1
    2,8,0,0,-2
    3,7,0,0,-4
    4,6,0,0,-8
    5,5,0,0,-16
    6,4,0,0,-32
    7,3,0,0,-64
    8,2,90,1,-128
    9,1,2,3,-256
    1000,1000,1,80,-500
    """

  expected = """
    column,with,shared,score
    up,down,10,0.000000000
    up,fees,10,0.000000000
    up,tips,10,0.812776759
    up,loss,10,-0.870406659
    down,fees,10,-0.106279280
    down,tips,10,0.000000000
    down,loss,10,0.000000000
    fees,tips,10,0.000000000
    fees,loss,10,-0.075847363
    tips,loss,10,-0.812776759

    """

  expect comove("--method both --print pairs", input) == prints(expected)
}
