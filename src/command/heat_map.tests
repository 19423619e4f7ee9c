// The heat map's labels, as the report has them.
import server/scenarios
import ../main { comove, prints }

with scenarios

test "the map tells apart long names that start alike" {
  input = """
    customer_satisfaction_survey_q1,customer_satisfaction_survey_q2,customer_satisfaction_survey_q3,customer_satisfaction_survey_q4,customer_satisfaction_survey_q5
    1,5,1,5,5
    2,1,2,1,4
    3,4,3,4,3
    4,2,4,2,2
    5,3,5,3,1
    1,1,1,2,5
    2,5,2,5,4
    3,2,3,2,3
    4,4,5,4,2
    5,3,5,4,1
    """

  expected = """
    10 rows, 5 numeric columns, 10 of 10 pairs scored

    Strongest pairs
        score  shared  column                           with
      -1.0000      10  customer_satisfaction_survey_q1  customer_satisfaction_survey_q5
       0.9813      10  customer_satisfaction_survey_q1  customer_satisfaction_survey_q3

    Heat map
         1       5
      1  \\-███ · ·  customer_satisfaction_survey_q1
      2 -█ \\-█ · ·  customer_satisfaction_survey_q5
      3 ██-█ \\ · ·  customer_satisfaction_survey_q3
      4  · · · \\██  customer_satisfaction_survey_q2
      5  · · ·██ \\  customer_satisfaction_survey_q4
      · weak  ░░ 0.3+  ▒▒ 0.5+  ▓▓ 0.7+  ██ 0.9+  blank: no score
      A minus marks a negative score, and \\ is a column with itself.

    Drop 3 columns, at a strength of 0.9 or more
        score  shared  column                           follows
       0.9813      10  customer_satisfaction_survey_q3  customer_satisfaction_survey_q1
       0.9594      10  customer_satisfaction_survey_q4  customer_satisfaction_survey_q2
      -1.0000      10  customer_satisfaction_survey_q5  customer_satisfaction_survey_q1

    Keep 2 columns
      values  column                           note
          10  customer_satisfaction_survey_q1  stands for 2 others
          10  customer_satisfaction_survey_q2  stands for 1 other

    """

  expect comove("--top 2", input) == prints(expected)
}

test "a line of several columns has its first one's whole name" {
  input = """
    customer_satisfaction_survey_q1,customer_satisfaction_survey_q2,customer_satisfaction_survey_q3,customer_satisfaction_survey_q4
    1,5,1,5
    2,1,2,1
    3,4,3,4
    4,2,4,2
    5,3,5,3
    1,1,1,2
    2,5,2,5
    3,2,3,2
    4,4,5,4
    5,3,5,4
    """

  expected = """
    10 rows, 4 numeric columns, 6 of 6 pairs scored

    Heat map
         1
      1 ██ ·  customer_satisfaction_survey_q1 +1
      2  ·██  customer_satisfaction_survey_q2 +1
      · weak  ░░ 0.3+  ▒▒ 0.5+  ▓▓ 0.7+  ██ 0.9+  blank: no score
      A line holds several columns, and a cell shows the strongest pair it covers.

    Drop 2 columns, at a strength of 0.9 or more
       score  shared  column                           follows
      0.9813      10  customer_satisfaction_survey_q3  customer_satisfaction_survey_q1
      0.9594      10  customer_satisfaction_survey_q4  customer_satisfaction_survey_q2

    Keep 2 columns
      values  column                           note
          10  customer_satisfaction_survey_q1  stands for 1 other
          10  customer_satisfaction_survey_q2  stands for 1 other

    """

  expect comove("--top 0 --map-size 2", input) == prints(expected)
}

test "a long name's control characters are replaced in the map" {
  input = """
    température_moyenne_du_capteur_é\u{1b}[1m,température_moyenne_du_capteur_東
    1,5
    2,1
    3,4
    4,2
    5,3
    1,1
    2,5
    3,2
    4,4
    5,3
    """

  expected = """
    10 rows, 2 numeric columns, 1 of 1 pair scored

    Heat map
         1
      1  \\ ·  température_moyenne_du_capteur_é\u{fffd}[1m
      2  · \\  température_moyenne_du_capteur_東
      · weak  ░░ 0.3+  ▒▒ 0.5+  ▓▓ 0.7+  ██ 0.9+  blank: no score
      A minus marks a negative score, and \\ is a column with itself.

    Keep 2 columns
      values  column                                note
          10  température_moyenne_du_capteur_é\u{fffd}[1m
          10  température_moyenne_du_capteur_東

    """

  expect comove("--top 0", input) == prints(expected)
}
