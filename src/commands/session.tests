// One stack, taken through every command in turn.
import server/scenarios { CommandResult, run_command }
import ../main { refused, with_stack }
import ./inputs { Input }

// The second grid is two steps too low in five cells. In row 2, column 0 its loop totals just the
// tolerance, and in column 1 just over it.
const text = """
  grid 2022-01-08 2022-01-20
  -1.000 -2.000 -3.000 -0.500
  -5.000 -6.000 -7.000 -8.000
  -3.000 -3.000 -1.000 nan
  grid 2022-01-08 2022-02-01
  -58.000 -4.000 -62.000 -1.000
  -66.000 -68.000 -70.000 -16.000
  -8.000 -8.001 nan -4.000
  grid 2022-01-08 2022-02-13
  -3.000 -6.000 -9.000 -1.500
  -15.000 -18.000 -21.000 -24.000
  nan nan nan nan
  grid 2022-01-20 2022-02-01
  -1.000 -2.000 -3.000 -0.500
  -5.000 -6.000 -7.000 -8.000
  -3.000 -3.000 nan nan
  grid 2022-01-20 2022-02-13
  -2.000 -4.000 -6.000 -1.000
  -10.000 -12.000 -14.000 -16.000
  nan nan nan -10.000
  grid 2022-02-01 2022-02-13
  -1.000 -2.000 -3.000 -0.500
  -5.000 -6.000 -7.000 -8.000
  nan nan -9.000 nan

  """

const shape = "6 grids over 4 dates, 3 rows by 4 columns\n"

const findings = """
  2022-01-08 to 2022-01-20: 1 cell in row 2, column 1: doubtful
  2022-01-08 to 2022-02-01: 5 cells in rows 0-1, columns 0-2: 2 steps too low
  2022-01-08 to 2022-02-01: 1 cell in row 2, column 1: doubtful
  2022-01-20 to 2022-02-01: 1 cell in row 2, column 1: doubtful
  values after 5 corrections: 14 missing, 4 unchecked, 51 confirmed, 3 doubtful

  """

const rates = """
  row,column,first,last,dates,mm_per_year,checked
  0,0,2022-01-08,2022-02-13,4,-30.438,yes
  0,1,2022-01-08,2022-02-13,4,-60.875,yes
  0,2,2022-01-08,2022-02-13,4,-91.313,yes
  0,3,2022-01-08,2022-02-13,4,-15.219,yes
  1,0,2022-01-08,2022-02-13,4,-152.188,yes
  1,1,2022-01-08,2022-02-13,4,-182.625,yes
  1,2,2022-01-08,2022-02-13,4,-213.063,yes
  1,3,2022-01-08,2022-02-13,4,-243.500,yes
  2,0,2022-01-08,2022-02-01,3,-121.750,yes
  2,1,,,,,
  2,2,2022-01-08,2022-01-20,2,-30.438,no
  2,3,2022-01-08,2022-02-01,2,-60.875,no

  """

test "a stack goes from TEXT to rates, with a tolerance of its own" with scenarios {
  with_stack(Input { text, options: "--step 28 --tolerance 2 --tile 2" }, () => {
    too_wide = run_command("pack text other --step 28 --tolerance 14")
    expect too_wide.exit_code == 2 and too_wide.stdout == ""
    expect too_wide.stderr.contains("tolerance")
    expect run_command("pack text stack --step 5") == refused(`"stack": it already exists`)

    expect run_command("check stack") == CommandResult {
      exit_code: 1,
      stdout: "{shape}{findings}run correct to store the corrections\n",
    }

    stored = "{findings}the corrections are stored\n"
    expect run_command("correct stack --reference 0,3")
      == CommandResult { stdout: "{shape}reference: row 0, column 3\n{stored}" }
    expect run_command("correct stack --reference none") == CommandResult { stdout: shape + stored }

    expect run_command("history stack --rates") == CommandResult { stdout: rates }
    no_column = run_command("history stack --row 0")
    expect no_column.exit_code == 2 and no_column.stdout == ""
    expect no_column.stderr.contains("--column")
  })
}
